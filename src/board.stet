// A board is one radio's record of the latest suggestion that it has heard from each team.

// A radio's position on the roster. Every radio has the same roster, sorted by device identifier.
pub type Seat = Size

pub type CallNumber = Int where it >= 1

pub data Suggestion { attempt: Int where it >= 1, number: CallNumber, is_settled: Bool = false }

fn Suggestion.is_later_than(self, other: Suggestion) -> Bool {
  @attempt > other.attempt or (@attempt == other.attempt and @is_settled and not other.is_settled)
}

// There's a slot for each seat, which is empty until that team is heard of.
pub data Board { slots: List<Suggestion?> }

// In claims, an empty slot has attempt 0 and number 0.
pub spec fn Board.attempt_of(self, seat: Int) -> Int {
  if 0 <= seat < @slots.size and @slots[seat] is some(known) { known.attempt } else { 0 }
}

pub spec fn Board.number_of(self, seat: Int) -> Int {
  if 0 <= seat < @slots.size and @slots[seat] is some(known) { known.number } else { 0 }
}

pub spec fn Board.has_rival(self, owner: Int, number: Int) -> Bool {
  any seat in 0..@slots.size { seat != owner and @number_of(seat) == number }
}

pub spec fn Board.count_of_others(self, owner: Int) -> Int {
  range_list(0, @slots.size).count(seat => seat != owner and @attempt_of(seat) > 0)
}

pub spec fn Board.is_contender(self, seat: Int) -> Bool {
  0 <= seat < @slots.size and @slots[seat] is some(known) and not known.is_settled
}

// The owner's place among the contenders, in order of identifier and counting from 1.
pub spec fn Board.place_of(self, owner: Int) -> Int {
  1 + range_list(0, owner).count(seat => @is_contender(seat))
}

// How many of the numbers from 1 to `last` no other team has.
pub spec fn Board.free_up_to(self, owner: Int, last: Int) -> Int {
  range_list(1, last + 1).count(number => not @has_rival(owner, number))
}

// Whether this is the r-th free number, where r is the owner's place.
pub spec fn Board.is_pick(self, owner: Int, number: Int) -> Bool {
  not @has_rival(owner, number) and @free_up_to(owner, number) == @place_of(owner)
}

// Whether no other team has this number, and it's below twice the count of teams, with the owner.
pub spec fn Board.is_available(self, owner: Int, number: Int) -> Bool {
  not @has_rival(owner, number) and number < 2 * (@count_of_others(owner) + 1)
}

// Each slot but the owner's is from one of the two boards, and has the later attempt.
pub spec fn Board.is_merge_of(self, earlier: Board, heard: Board, owner: Int) -> Bool {
  @slots.size == earlier.slots.size == heard.slots.size and every seat in 0..@slots.size {
    if seat != owner {
      @attempt_of(seat) == max(earlier.attempt_of(seat), heard.attempt_of(seat))
        and (@slots[seat] == earlier.slots[seat] or @slots[seat] == heard.slots[seat])
    }
  }
}

// Whether this board has something later about that team than `known` has.
pub spec fn Board.has_news(self, known: Board, seat: Int) -> Bool {
  @attempt_of(seat) > known.attempt_of(seat)
    or (@attempt_of(seat) == known.attempt_of(seat)
      and known.is_contender(seat)
      and not @is_contender(seat))
}

// Each slot but the owner's has the heard suggestion if that was news, and otherwise is as it was.
pub spec fn Board.has_taken_news(self, earlier: Board, heard: Board, owner: Int) -> Bool {
  @slots.size == earlier.slots.size == heard.slots.size and every seat, slot in @slots {
    if seat != owner {
      slot == if heard.has_news(earlier, seat) { heard.slots[seat] } else { earlier.slots[seat] }
    }
  }
}

pub fn Board.blank(roster_size: Size) -> Board { Board { slots: List.filled(roster_size, none) } }

// Keeps the later suggestion in each slot, apart from the owner's, which only the owner writes.
// Returns whether anything changed.
pub fn Board.merge(edit self, heard: Board, owner: Seat) -> Bool {
  require owner < @slots.size, heard.slots.size == @slots.size
  claim @is_merge_of(old self, heard, owner) and @has_taken_news(old self, heard, owner)
  claim @slots[owner] == (old @slots)[owner]
  claim if not result { self == old self }

  var has_changed = false
  for seat, slot in heard.slots {
    if seat != owner and slot is some(news) and is_news(news, @slots[seat]) {
      @slots[seat] = news
      has_changed = true
    }
  }

  has_changed
}

fn is_news(heard: Suggestion, known: Suggestion?) -> Bool {
  if known is some(suggestion) { heard.is_later_than(suggestion) } else { true }
}

// Returns the other teams that suggest this number, or have settled on it.
pub fn Board.rivals(self, owner: Seat, number: CallNumber) -> List<Seat> {
  claim result.is_empty() == not @has_rival(owner, number)

  var rivals = List<Seat>()
  for seat, slot in @slots {
    if seat != owner and slot is some(other) and other.number == number { rivals.push(seat) }
  }

  rivals
}

// The contenders are the owner and the teams that aren't known to have settled. The one with the
// lowest identifier has rank 1.
pub fn Board.rank(self, owner: Seat) -> Int {
  require owner < @slots.size
  claim result == @place_of(owner)
  claim 1 <= result <= 1 + @count_of_others(owner)

  proof contenders_are_others(self, owner, owner)
  1 + @slots[..owner].count(slot => slot is some(other) and not other.is_settled)
}

proof fn contenders_are_others(board: Board, owner: Int, end: Int) {
  require 0 <= end <= owner < board.slots.size
  claim board.slots[..end].count(slot => slot is some(other) and not other.is_settled)
    <= range_list(0, end).count(seat => seat != owner and board.attempt_of(seat) > 0)
  claim board.slots[..end].count(slot => slot is some(other) and not other.is_settled)
    == range_list(0, end).count(seat => board.is_contender(seat))

  if end > 0 { contenders_are_others(board, owner, end - 1) }
}

// The contender of rank r picks the r-th number that no other team has.
pub fn Board.pick(self, owner: Seat) -> CallNumber {
  require owner < @slots.size
  claim @is_pick(owner, result)
  claim result <= 2 * @count_of_others(owner) + 1

  nth_free(@numbers_of_others(owner), @rank(owner))
}

// Whether the owner may suggest a number that it has named. Numbers have to stay below twice the
// count of teams, and the only teams that a radio can be sure of are those on its board.
pub fn Board.allows(self, owner: Seat, number: CallNumber) -> Bool {
  claim result == @is_available(owner, number)

  taken = @numbers_of_others(owner)
  not taken.has(number) and number <= 2 * taken.size + 1
}

pub proof fn pick_ignores_own_slot(earlier: Board, later: Board, owner: Int, number: Int) {
  require 0 <= owner < earlier.slots.size == later.slots.size
  require every seat, slot in later.slots { seat == owner or slot == earlier.slots[seat] }
  claim later.is_pick(owner, number) == earlier.is_pick(owner, number)
}

// This is what ends a clash. If two contenders each have a rival on the same board, then they see
// the same free numbers and have different ranks, so they pick different numbers.
pub proof fn contenders_pick_apart(board: Board, first: Seat, second: Seat) {
  require first < second < board.slots.size
  require board.is_contender(first), board.has_rival(first, board.number_of(first))
  require board.is_contender(second), board.has_rival(second, board.number_of(second))
  claim board.pick(first) < board.pick(second) by {
    // The first is one of those that the second ranks behind.
    prove board.place_of(first) < board.place_of(second)
    if board.pick(second) <= board.pick(first) {
      free_numbers_agree(board, first, second, board.pick(second), board.pick(first))
    }
  }
}

proof fn free_numbers_agree(board: Board, first: Int, second: Int, low: Int, high: Int) {
  require 0 <= first < board.slots.size, board.has_rival(first, board.number_of(first))
  require 0 <= second < board.slots.size, board.has_rival(second, board.number_of(second))
  require 0 <= low <= high
  claim board.free_up_to(second, low) <= board.free_up_to(first, high)

  if low < high {
    free_numbers_agree(board, first, second, low, high - 1)
  } else if low > 0 {
    free_numbers_agree(board, first, second, low - 1, high - 1)
  }
}

fn Board.numbers_of_others(self, owner: Seat) -> List<CallNumber> {
  claim result.size == @count_of_others(owner)
  claim every seat, slot in @slots {
    if seat != owner and slot is some(other) { result.has(other.number) }
  }

  claim every number in result { @has_rival(owner, number) }

  var numbers = List<CallNumber>()
  for seat, slot in @slots {
    if seat != owner and slot is some(other) { numbers.push(other.number) }
  }

  numbers
}

spec fn count_of_free(taken: [CallNumber], last: Int) -> Int {
  range_list(1, last + 1).count(number => not taken.any(other => other == number))
}

// Counts from 1. `taken` may be in any order, and may have repeats.
fn nth_free(taken: [CallNumber], n: Int) -> CallNumber {
  require n >= 1
  claim not taken.has(result) and count_of_free(taken, result) == n
  claim result <= n + taken.size

  var number = n, previous = 0
  rising = taken.sorted()
  for at, each_taken in rising {
    invariant previous == if at == 0 { 0 } else { rising[at - 1] }
    invariant previous != number and not rising[..at].has(number)
    invariant count_of_free(rising[..at], number) == n

    proof taking_one_more(rising[..at], rising[..at + 1], number)
    if previous < each_taken <= number { number += 1 }
    previous = each_taken
  }

  number
}

proof fn taking_one_more(fewer: [CallNumber], more: [CallNumber], last: Int) {
  require last >= 0, more.size == fewer.size + 1, more[..fewer.size] == fewer
  claim count_of_free(more, last)
    == count_of_free(fewer, last)
      - Int(more[fewer.size] <= last and not fewer.has(more[fewer.size]))

  if last > 0 { taking_one_more(fewer, more, last - 1) }
}
