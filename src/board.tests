fn trying(number: CallNumber, attempt: Int = 1) -> Suggestion? { Suggestion { attempt, number } }

fn settled(number: CallNumber) -> Suggestion? {
  Suggestion { attempt: 1, number, is_settled: true }
}

test "a merge keeps the later suggestion, and never touches the owner's" {
  var board = Board { slots: [trying(1), none, trying(2), trying(3, 2), trying(4), settled(5)] }
  heard = Board { slots: [trying(9, 2), trying(1), trying(6, 2), trying(1), settled(4), trying(5)] }

  expect board.merge(heard, 0)
  expect board.slots == [trying(1), trying(1), trying(6, 2), trying(3, 2), settled(4), settled(5)]
  expect not board.merge(heard, 0)
  expect not board.merge(Board.blank(6), 0)
}

test "rivals are the other teams with the same number, settled or not" {
  board = Board { slots: [trying(1), trying(1), none, trying(2), settled(1)] }
  expect board.rivals(1, 1) == [0, 4]
  expect board.rivals(3, 2).is_empty()
}

test "a team that has heard of nobody picks 1" { expect Board.blank(5).pick(each(0..5)) == 1 }

test "contenders who see the same clash pick different numbers" {
  board = Board { slots: [trying(1), none, trying(1), trying(1)] }
  expect [board.pick(0), board.pick(2), board.pick(3)] == [2, 3, 4]
}

test "each of a crowd that clashes on 1 has its own rank and pick" {
  board = Board { slots: List.filled(40, trying(1)) }
  for seat in 0..40 {
    expect board.rank(seat) == seat + 1 and board.pick(seat) == seat + 2
  }
}

test "a settled team keeps its number, but isn't ranked" {
  board = Board { slots: [settled(1), settled(3), trying(1), trying(1)] }
  expect [board.rank(2), board.rank(3)] == [1, 2]
  expect [board.pick(2), board.pick(3)] == [2, 4]
}

test "a named number has to be free, and below twice the count of teams on the board" {
  board = Board { slots: [settled(1), none, trying(4), none] }
  expect [1, 2, 3, 4, 5, 6, 7, 999].filter(number => board.allows(1, number)) == [2, 3, 5]
  expect Board.blank(4).allows(1, 1) and not Board.blank(4).allows(1, 2)
}

type SmallNumber = Int where 1 <= it <= 12

test "the n-th free number is the one that counting finds" (
  taken: List<SmallNumber>,
  n: SmallNumber,
) {
  var free = List<Int>()
  for number in 1..=24 {
    if not taken.any(other => other == number) { free.push(number) }
  }

  expect nth_free(taken.map(number => CallNumber(number)), n) == free[n - 1]
}
