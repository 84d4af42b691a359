// The rules that each radio follows. A radio does no input or output of its own: each call returns
// what to save and what to send.
//
// A team posts its board, with its suggestion on it, and each radio that hears the post merges it
// and replies with its own board. When a majority have shown the suggestion on their boards, the
// team settles if no other team has that number, and otherwise picks again.
import ./board { Board, CallNumber, Seat, Suggestion }

pub type Kind = post | reply

// A post carries the whole board too. Otherwise two contenders that hear from different majorities
// might never agree on their ranks.
pub data Message { from: Seat, to: Seat, kind: Kind, board: Frozen<Board> }

// The board has to be on disk before anything is sent, since other teams rely on what they're told.
pub data Actions { save: Board? = none, send: List<Message> = [] }

pub type Radio {
  pub readonly seat: Seat,
  pub readonly board: Board,
  // The radios that have shown this one's current suggestion on their boards. A restart loses this.
  pub readonly witnesses: List<Bool>,
}

// Starts a radio from the board that it last saved, which is blank the first time.
pub fn Radio.new(seat: Seat, take saved: Board) -> Radio {
  require seat < saved.slots.size

  Radio { seat, witnesses: only(seat, saved.slots.size), board: saved }
}

fn only(seat: Seat, roster_size: Size) -> List<Bool> {
  var seats = List.filled(roster_size, false)
  seats[seat] = true
  seats
}

pub fn majority_of(roster_size: Size) -> Size { roster_size / 2 + 1 }

// This is none until the team joins.
pub fn Radio.suggestion(self) -> Suggestion? { @board.slots[@seat] }

pub fn Radio.settled_number(self) -> CallNumber? {
  own = try @suggestion()
  if own.is_settled { own.number } else { none }
}

pub fn Radio.is_waiting(self) -> Bool { @suggestion() is some(own) and not own.is_settled }

pub fn Radio.witness_count(self) -> Size { @witnesses.count(is_witness => is_witness) }

fn Radio.has_majority(self) -> Bool { @witness_count() >= majority_of(@witnesses.size) }

// Asks for a call number. A radio that has asked already carries on as it was.
pub fn Radio.join(edit self) -> Actions {
  if @suggestion() is not none { return Actions {} }

  @suggest(1)
  if @has_majority() { @conclude() }  // It's alone on the roster.
  Actions { save: @board, send: @posts() }
}

pub fn Radio.receive(edit self, message: Message) -> Actions {
  var has_changed = @board.merge(message.board.value, @seat), send = List<Message>()
  if @is_waiting() and @is_shown_on(message.board.value) {
    @witnesses[message.from] = true
    if @has_majority() {
      @conclude()
      has_changed = true
      send = @posts()
    }
  }

  if message.kind is :post {
    send.push(Message { from: @seat, to: message.from, kind: :reply, board: Frozen.of(@board) })
  }

  Actions { save: if has_changed { @board } else { none }, send }
}

// The posts that a waiting team still needs answers to. Send them again every so often.
pub fn Radio.posts(self) -> List<Message> {
  var posts = List<Message>()
  if not @is_waiting() { return posts }

  board = Frozen.of(@board)  // The posts share one copy.
  for seat, is_witness in @witnesses {
    if not is_witness {
      posts.push(Message { from: @seat, to: seat, kind: :post, board })
    }
  }

  posts
}

// A late reply to an earlier attempt doesn't count, even if that one was for the same number.
fn Radio.is_shown_on(self, board: Board) -> Bool {
  @suggestion() is some(own) and board.slots[@seat] is some(shown) and shown.attempt == own.attempt
}

// Ends an attempt that a majority have witnessed.
fn Radio.conclude(edit self) {
  own = @suggestion() else panic("only a team that has joined has an attempt to end")
  if @board.rivals(@seat, own.number).is_empty() {
    @board.slots[@seat] = Suggestion { ..own, is_settled: true }
  } else {
    @suggest(own.attempt + 1)
  }
}

fn Radio.suggest(edit self, attempt: Int) {
  @board.slots[@seat] = Suggestion { attempt, number: @board.pick(@seat) }
  @witnesses = only(@seat, @witnesses.size)
}
