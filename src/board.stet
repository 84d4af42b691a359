// A board is one radio's record of the latest suggestion that it has heard from each team.

// A radio's position on the roster. Every radio has the same roster, sorted by device identifier.
pub type Seat = Size

pub type CallNumber = Int where it >= 1

pub data Suggestion { attempt: Int where it >= 1, number: CallNumber, is_settled: Bool = false }

fn Suggestion.is_later_than(self, other: Suggestion) -> Bool {
  @attempt > other.attempt or (@attempt == other.attempt and @is_settled and not other.is_settled)
}

// There's a slot for each seat, which is empty until that team is heard of.
pub data Board { slots: List<Suggestion?> }

pub fn Board.blank(roster_size: Size) -> Board { Board { slots: List.filled(roster_size, none) } }

// Keeps the later suggestion in each slot, apart from the owner's, which only the owner writes.
// Returns whether anything changed.
pub fn Board.merge(edit self, heard: Board, owner: Seat) -> Bool {
  require heard.slots.size == @slots.size

  var has_changed = false
  for seat, slot in heard.slots {
    if seat != owner and slot is some(news) and is_news(news, @slots[seat]) {
      @slots[seat] = news
      has_changed = true
    }
  }

  has_changed
}

fn is_news(heard: Suggestion, known: Suggestion?) -> Bool {
  if known is some(suggestion) { heard.is_later_than(suggestion) } else { true }
}

// Returns the other teams that suggest this number, or have settled on it.
pub fn Board.rivals(self, owner: Seat, number: CallNumber) -> List<Seat> {
  var rivals = List<Seat>()
  for seat, slot in @slots {
    if seat != owner and slot is some(other) and other.number == number { rivals.push(seat) }
  }

  rivals
}

// The contenders are the owner and the teams that aren't known to have settled. The one with the
// lowest identifier has rank 1.
pub fn Board.rank(self, owner: Seat) -> Int {
  1 + @slots[..owner].count(slot => slot is some(other) and not other.is_settled)
}

// The contender of rank r picks the r-th number that no other team has. So contenders who see the
// same free numbers pick different ones.
pub fn Board.pick(self, owner: Seat) -> CallNumber {
  nth_free(@numbers_of_others(owner), @rank(owner))
}

fn Board.numbers_of_others(self, owner: Seat) -> List<CallNumber> {
  var numbers = List<CallNumber>()
  for seat, slot in @slots {
    if seat != owner and slot is some(other) { numbers.push(other.number) }
  }

  numbers
}

// Counts from 1. `taken` may be in any order, and may have repeats.
fn nth_free(taken: [CallNumber], n: Int) -> CallNumber {
  require n >= 1

  var number = n, previous = 0
  for each_taken in taken.sorted() {
    if previous < each_taken <= number { number += 1 }
    previous = each_taken
  }

  number
}
