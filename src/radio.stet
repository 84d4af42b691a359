// The rules that each radio follows. A radio does no input or output of its own: each call returns
// what to save and what to send.
//
// A team posts its board, with its suggestion on it, and each radio that hears the post merges it
// and replies with its own board. When a majority have shown the suggestion on their boards, the
// team settles if no other team has that number, and otherwise picks again.
import ./board { Board, CallNumber, Seat, Suggestion }

pub type Kind = post | reply

// A post carries the whole board too. Otherwise two contenders that hear from different majorities
// might never agree on their ranks.
pub data Message { from: Seat, to: Seat, kind: Kind, board: Frozen<Board> }

// The board has to be on disk before anything is sent, since other teams rely on what they're told.
pub data Actions { save: Board? = none, send: List<Message> = [] }

pub type Radio {
  pub readonly seat: Seat,
  pub readonly board: Board,
  // The radios that have shown this one's current suggestion on their boards. A restart loses this.
  pub readonly witnesses: List<Bool>,
}
  claim @seat < @witnesses.size == @board.slots.size and @witnesses[@seat]

pub spec fn Radio.attempt(self) -> Int { @board.attempt_of(@seat) }
pub spec fn Radio.number(self) -> Int { @board.number_of(@seat) }
pub spec fn Radio.is_settled(self) -> Bool { @board.slots[@seat] is some(own) and own.is_settled }

pub spec fn is_majority(seats: [Bool]) -> Bool { 2 * seats.count(is_in => is_in) > seats.size }

// All that one step may do to a radio, whether or not it heard a message.
pub spec fn Radio.is_step_from(self, earlier: Radio, heard: Message?) -> Bool {
  source = if heard is some(message) { message.board.value } else { earlier.board }

  @seat == earlier.seat
    and @board.is_merge_of(earlier.board, source, @seat)
    and @is_suggestion_from(earlier)
    and every seat, is_witness in @witnesses {
      if is_witness and seat != @seat {
        is_shown =
          heard is some(message) and message.from == seat and source.attempt_of(@seat) == @attempt()
        @attempt() == earlier.attempt() and (earlier.witnesses[seat] or is_shown)
      }
    }
}

// A settled suggestion stays, a new number takes a new attempt, and settling takes a majority and
// no clash.
pub spec fn Radio.is_suggestion_from(self, earlier: Radio) -> Bool {
  if earlier.is_settled() {
    return @board.slots[@seat] == earlier.board.slots[earlier.seat]
  }

  is_kept = @attempt() == earlier.attempt() and @number() == earlier.number()
  is_new = @attempt() > earlier.attempt() and @number() <= 2 * @board.count_of_others(@seat) + 1
  may_settle = is_majority(@witnesses) and not @board.has_rival(@seat, @number())
  (is_kept or is_new) and (may_settle or not @is_settled())
}

// A radio sends only its own board as it is now, under its own name, to a seat on the roster.
pub spec fn Radio.may_send(self, messages: [Message]) -> Bool {
  every message in messages {
    message.from == @seat and message.to < @witnesses.size and message.board.value == @board
  }
}

// What hearing a message has to do to a radio, where `is_step_from` only says what it may do. If
// the sender has seen a waiting team's attempt, it becomes a witness, and a majority ends the
// attempt.
pub spec fn Radio.has_heard(self, earlier: Radio, sender: Int, heard: Board) -> Bool {
  if @seat != earlier.seat or not @board.has_taken_news(earlier.board, heard, @seat) {
    return false
  }

  is_kept = @suggestion() == earlier.suggestion()
  if not earlier.is_waiting() or heard.attempt_of(@seat) != earlier.attempt() {
    return is_kept and @witnesses == earlier.witnesses
  }

  if not (0 <= sender < earlier.witnesses.size) { return false }
  witnesses = earlier.witnesses.with_item_at(sender, true)
  if not is_majority(witnesses) {
    is_kept and @witnesses == witnesses
  } else if @board.has_rival(@seat, earlier.number()) {
    @is_starting_attempt(earlier.attempt() + 1, none)
  } else {
    @is_settled() and @attempt() == earlier.attempt() and @number() == earlier.number()
  }
}

// The team suggests the number that it named if that's available, and otherwise has picked by its
// rank. Nobody else has answered yet.
pub spec fn Radio.is_starting_attempt(self, attempt: Int, named: CallNumber?) -> Bool {
  @is_waiting()
    and @attempt() == attempt
    and (if named is some(number) and @board.is_available(@seat, number) {
      @number() == number
    } else {
      @board.is_pick(@seat, @number())
    })
    and every seat, is_witness in @witnesses { is_witness == (seat == @seat) }
}

// Starts a radio from the board that it last saved, which is blank the first time.
pub fn Radio.new(seat: Seat, take saved: Board) -> Radio {
  require seat < saved.slots.size
  claim result.seat == seat and result.board == old saved
  claim every other, is_witness in result.witnesses { is_witness == (other == seat) }

  Radio { seat, witnesses: only(seat, saved.slots.size), board: saved }
}

fn only(seat: Seat, roster_size: Size) -> List<Bool> {
  var seats = List.filled(roster_size, false)
  seats[seat] = true
  seats
}

pub fn majority_of(roster_size: Size) -> Size { roster_size / 2 + 1 }

// This is none until the team joins.
pub fn Radio.suggestion(self) -> Suggestion? { @board.slots[@seat] }

pub fn Radio.settled_number(self) -> CallNumber? {
  own = try @suggestion()
  if own.is_settled { own.number } else { none }
}

pub fn Radio.is_waiting(self) -> Bool { @suggestion() is some(own) and not own.is_settled }

pub fn Radio.witness_count(self) -> Size { @witnesses.count(is_witness => is_witness) }

fn Radio.has_majority(self) -> Bool { @witness_count() >= majority_of(@witnesses.size) }

// Asks for a call number, and may name the one that the team would like. A radio that has asked
// already carries on as it was.
pub fn Radio.join(edit self, named: CallNumber? = none) -> Actions {
  claim @is_step_from(old self, none) and @suggestion() is not none
  claim (result.save else old @board) == @board
  claim @may_send(result.send)

  // A team's first attempt begins at once. If it's alone on the roster, that ends at once too.
  claim if (old self).suggestion() is not none {
    self == old self
  } else if @witnesses.size == 1 {
    @is_settled()
  } else {
    @is_starting_attempt(1, named)
  }

  if @suggestion() is not none { return Actions {} }

  @suggest(1, named)
  if @has_majority() { @conclude() }  // It's alone on the roster.
  Actions { save: @board, send: @posts() }
}

pub fn Radio.receive(edit self, message: Message) -> Actions {
  require message.from < @witnesses.size, message.board.slots.size == @witnesses.size
  claim @is_step_from(old self, message)
  claim @has_heard(old self, message.from, message.board.value)
  claim (result.save else old @board) == @board
  claim @may_send(result.send)

  // A team keeps its suggestion until a majority have answered, and it never joins by itself.
  claim if @suggestion() != (old self).suggestion() {
    (old self).is_waiting() and is_majority((old @witnesses).with_item_at(message.from, true))
  }

  // Every post gets a reply.
  claim if message.kind is :post {
    result.send.last() is some(reply) and reply.kind is :reply and reply.to == message.from
  }

  var has_changed = @board.merge(message.board.value, @seat), send = List<Message>()
  if @is_waiting() and @is_shown_on(message.board.value) {
    @witnesses[message.from] = true
    if @has_majority() {
      @conclude()
      has_changed = true
      send = @posts()
    }
  }

  if message.kind is :post {
    send.push(Message { from: @seat, to: message.from, kind: :reply, board: Frozen.of(@board) })
  }

  Actions { save: if has_changed { @board } else { none }, send }
}

// The posts that a waiting team still needs answers to. Send them again every so often.
pub fn Radio.posts(self) -> List<Message> {
  claim @may_send(result)

  // A waiting team never gives up on a radio that hasn't answered.
  claim every seat, is_witness in @witnesses {
    if @is_waiting() and not is_witness {
      any post in result { post.to == seat and post.kind is :post }
    }
  }

  var posts = List<Message>()
  if not @is_waiting() { return posts }

  board = Frozen.of(@board)  // The posts share one copy.
  for seat, is_witness in @witnesses {
    if not is_witness {
      posts.push(Message { from: @seat, to: seat, kind: :post, board })
    }
  }

  posts
}

// A late reply to an earlier attempt doesn't count, even if that one was for the same number.
fn Radio.is_shown_on(self, board: Board) -> Bool {
  @suggestion() is some(own) and board.slots[@seat] is some(shown) and shown.attempt == own.attempt
}

// Ends an attempt that a majority have witnessed.
fn Radio.conclude(edit self) {
  own = @suggestion() else panic("only a team that has joined has an attempt to end")
  if @board.rivals(@seat, own.number).is_empty() {
    @board.slots[@seat] = Suggestion { ..own, is_settled: true }
  } else {
    @suggest(own.attempt.checked_add(1) else out_of_attempts(), none)
  }
}

// This has a name so that a claim can say that it's the only way for a step to panic.
pub fn out_of_attempts() -> never { panic("a team has made 2^63 - 1 attempts") }

fn Radio.suggest(edit self, attempt: Int, named: CallNumber?) {
  number = if named is some(wanted) and @board.allows(@seat, wanted) {
    wanted
  } else {
    @board.pick(@seat)
  }

  @board.slots[@seat] = Suggestion { attempt, number }
  proof board.pick_ignores_own_slot(old @board, @board, @seat, @number())
  @witnesses = only(@seat, @witnesses.size)
}
