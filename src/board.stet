// A board is one radio's record of the latest suggestion that it has heard from each team.

// A radio's position on the roster. Every radio has the same roster, sorted by device identifier.
pub type Seat = Size

pub type CallNumber = Int where it >= 1

pub data Suggestion { attempt: Int where it >= 1, number: CallNumber, is_settled: Bool = false }

fn Suggestion.is_later_than(self, other: Suggestion) -> Bool {
  @attempt > other.attempt or (@attempt == other.attempt and @is_settled and not other.is_settled)
}

// There's a slot for each seat, which is empty until that team is heard of.
pub data Board { slots: List<Suggestion?> }

// In claims, an empty slot has attempt 0 and number 0.
pub spec fn Board.attempt_of(self, seat: Int) -> Int {
  if 0 <= seat < @slots.size and @slots[seat] is some(known) { known.attempt } else { 0 }
}

pub spec fn Board.number_of(self, seat: Int) -> Int {
  if 0 <= seat < @slots.size and @slots[seat] is some(known) { known.number } else { 0 }
}

pub spec fn Board.has_rival(self, owner: Int, number: Int) -> Bool {
  any seat in 0..@slots.size { seat != owner and @number_of(seat) == number }
}

pub spec fn Board.count_of_others(self, owner: Int) -> Int {
  range_list(0, @slots.size).count(seat => seat != owner and @attempt_of(seat) > 0)
}

// Each slot but the owner's is from one of the two boards, and has the later attempt.
pub spec fn Board.is_merge_of(self, earlier: Board, heard: Board, owner: Int) -> Bool {
  @slots.size == earlier.slots.size == heard.slots.size and every seat in 0..@slots.size {
    if seat != owner {
      @attempt_of(seat) == max(earlier.attempt_of(seat), heard.attempt_of(seat))
        and (@slots[seat] == earlier.slots[seat] or @slots[seat] == heard.slots[seat])
    }
  }
}

pub fn Board.blank(roster_size: Size) -> Board { Board { slots: List.filled(roster_size, none) } }

// Keeps the later suggestion in each slot, apart from the owner's, which only the owner writes.
// Returns whether anything changed.
pub fn Board.merge(edit self, heard: Board, owner: Seat) -> Bool {
  require owner < @slots.size, heard.slots.size == @slots.size
  claim @is_merge_of(old self, heard, owner)
  claim @slots[owner] == (old @slots)[owner]
  claim if not result { self == old self }

  var has_changed = false
  for seat, slot in heard.slots {
    if seat != owner and slot is some(news) and is_news(news, @slots[seat]) {
      @slots[seat] = news
      has_changed = true
    }
  }

  has_changed
}

fn is_news(heard: Suggestion, known: Suggestion?) -> Bool {
  if known is some(suggestion) { heard.is_later_than(suggestion) } else { true }
}

// Returns the other teams that suggest this number, or have settled on it.
pub fn Board.rivals(self, owner: Seat, number: CallNumber) -> List<Seat> {
  claim result.is_empty() == not @has_rival(owner, number)

  var rivals = List<Seat>()
  for seat, slot in @slots {
    if seat != owner and slot is some(other) and other.number == number { rivals.push(seat) }
  }

  rivals
}

// The contenders are the owner and the teams that aren't known to have settled. The one with the
// lowest identifier has rank 1.
pub fn Board.rank(self, owner: Seat) -> Int {
  require owner < @slots.size
  claim 1 <= result <= 1 + @count_of_others(owner)

  proof contenders_are_others(self, owner, owner)
  1 + @slots[..owner].count(slot => slot is some(other) and not other.is_settled)
}

proof fn contenders_are_others(board: Board, owner: Int, end: Int) {
  require 0 <= end <= owner < board.slots.size
  claim board.slots[..end].count(slot => slot is some(other) and not other.is_settled)
    <= range_list(0, end).count(seat => seat != owner and board.attempt_of(seat) > 0)

  if end > 0 { contenders_are_others(board, owner, end - 1) }
}

// The contender of rank r picks the r-th number that no other team has. So contenders who see the
// same free numbers pick different ones.
pub fn Board.pick(self, owner: Seat) -> CallNumber {
  require owner < @slots.size
  claim not @has_rival(owner, result)
  claim result <= 2 * @count_of_others(owner) + 1

  nth_free(@numbers_of_others(owner), @rank(owner))
}

fn Board.numbers_of_others(self, owner: Seat) -> List<CallNumber> {
  claim result.size == @count_of_others(owner)
  claim every seat, slot in @slots {
    if seat != owner and slot is some(other) { result.has(other.number) }
  }

  var numbers = List<CallNumber>()
  for seat, slot in @slots {
    if seat != owner and slot is some(other) { numbers.push(other.number) }
  }

  numbers
}

// Counts from 1. `taken` may be in any order, and may have repeats.
fn nth_free(taken: [CallNumber], n: Int) -> CallNumber {
  require n >= 1
  claim not taken.has(result)
  claim result <= n + taken.size

  var number = n, previous = 0
  rising = taken.sorted()
  for at, each_taken in rising {
    invariant previous == if at == 0 { 0 } else { rising[at - 1] }
    invariant previous != number and not rising[..at].has(number)

    if previous < each_taken <= number { number += 1 }
    previous = each_taken
  }

  number
}
