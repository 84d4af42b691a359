fn roster_of(size: Size) -> List<Radio> {
  List.filled_by(size, seat => Radio(seat, Board.blank(size)))
}

// Returns the reply that a post would get, without delivering that.
fn reply_to(edit radios: List<Radio>, from: Seat, to: Seat) -> Message {
  post = radios[from].posts().first_where(message => message.to == to) else panic("no such post")
  radios[to].receive(post).send.last() else panic("every post gets a reply")
}

fn exchange(edit radios: List<Radio>, from: Seat, to: Seat) {
  reply = reply_to(edit radios, from, to)
  _ = radios[from].receive(reply)
}

test "joining saves the suggestion, and posts it to every other radio" {
  var radios = roster_of(3)
  actions = radios[1].join()
  expect radios[1].suggestion() == Suggestion { attempt: 1, number: 1 }
  expect actions.save == radios[1].board
  expect actions.send.map(message => message.to) == [0, 2]
  expect radios[1].join() == Actions {}
}

test "a team that's alone on the roster settles at once" {
  var radios = roster_of(1)
  expect radios[0].join().send.is_empty()
  expect radios[0].settled_number() == 1
}

test "half of the roster isn't a majority, however often it replies" {
  var radios = roster_of(4)
  _ = radios[0].join()
  reply = reply_to(edit radios, 0, 1)
  for _ in 0..5 { _ = radios[0].receive(reply) }
  expect radios[0].is_waiting()
  expect radios[0].posts().map(message => message.to) == [2, 3]

  exchange(edit radios, 0, 3)
  expect radios[0].settled_number() == 1
  expect radios[0].posts().is_empty()
}

test "a latecomer learns of a clash from a radio on standby" {
  var radios = roster_of(3)
  _ = radios[0].join()
  exchange(edit radios, 0, 1)

  _ = radios[2].join()
  exchange(edit radios, 2, 1)
  expect radios[2].suggestion() == Suggestion { attempt: 2, number: 3 }

  exchange(edit radios, 2, 1)
  expect radios.map(radio => radio.settled_number()) == [1, none, 3]
}

test "a reply to an earlier attempt doesn't count" {
  var radios = roster_of(3)
  _ = radios[0].join()
  _ = radios[1].join()
  late_reply = reply_to(edit radios, 0, 2)
  exchange(edit radios, 0, 1)
  _ = radios[0].receive(late_reply)
  expect radios[0].suggestion() == Suggestion { attempt: 2, number: 2 }
}

test "a radio saves what it hears, and only if that's news" {
  var radios = roster_of(3)
  post = radios[0].join().send[0]
  expect radios[1].receive(post).save == radios[0].board
  expect radios[1].receive(post).save is none
}

test "after a restart, a waiting team gathers its majority again" {
  var radios = roster_of(5)
  saved = radios[0].join().save else panic("joining saves")
  exchange(edit radios, 0, 1)
  radios[0] = Radio(0, saved)

  exchange(edit radios, 0, 2)
  expect radios[0].is_waiting()
  exchange(edit radios, 0, 1)
  expect radios[0].suggestion() == Suggestion { attempt: 1, number: 1, is_settled: true }
}

test "after a restart, a settled team keeps its number even against a rival" {
  var radios = roster_of(3)
  _ = radios[0].join()
  reply = reply_to(edit radios, 0, 1)
  saved = radios[0].receive(reply).save else panic("settling saves")
  radios[0] = Radio(0, saved)
  _ = radios[0].join()

  _ = radios[2].join()
  exchange(edit radios, 2, 0)
  expect radios[0].settled_number() == 1
  expect radios[2].suggestion() == Suggestion { attempt: 2, number: 2 }
}

test "a team first suggests the number that it named, unless that's taken or too high" {
  (named, number) = each((1, 3), (2, 2), (3, 3), (4, 3), (999, 3))
  var radios = roster_of(3)
  _ = radios[1].receive(radios[0].join().send[0])
  expect radios[1].join(named).save == radios[1].board
  expect radios[1].suggestion() == Suggestion { attempt: 1, number }
  expect radios[1].join(2) == Actions {}
}

test "a team can name a number that another has moved on from" {
  var radios = roster_of(3)
  _ = radios[0].join()
  _ = radios[1].join()
  exchange(edit radios, 0, 1)
  exchange(edit radios, 1, 2)
  exchange(edit radios, 0, 2)
  exchange(edit radios, 1, 2)
  expect radios[2].board.slots.map(slot => slot?.number) == [2, 3, none]

  _ = radios[2].join(1)
  expect radios[2].suggestion() == Suggestion { attempt: 1, number: 1 }
}

test "a team that's alone on the roster settles on 1, whatever it named" {
  var radios = roster_of(1)
  _ = radios[0].join(each(1, 2, 999))
  expect radios[0].settled_number() == 1
}

// Returns what one join, with or without a number, or one radio hearing another's board, can change
// these radios into.
fn next_states(radios: [Radio]) -> List<List<Radio>> {
  var states = List<List<Radio>>()
  for to, radio in radios {
    // 0 names nothing, and the last number is too high for any board.
    var changes = List.filled(2 * radios.size + 1, radio)
    for number, edit changed in changes { _ = changed.join(CallNumber.of(number)) }
    for from, sender in radios {
      if from == to { continue }

      var changed = copy radio
      _ = changed.receive(Message { from, to, kind: :post, board: Frozen.of(sender.board) })
      changes.push(changed)
    }

    for changed in take changes {
      if changed != radio {
        var state = copy radios
        state[to] = changed
        states.push(state)
      }
    }
  }

  states
}

// Within an attempt, boards and witnesses only grow. So if attempts are limited, every order ends.
test "in every order that three teams can hear each other, all settle within four attempts" {
  var seen = Set<List<Radio>>(), unexplored: List<List<Radio>> = [roster_of(3)]
  while unexplored.pop() is some(radios) {
    expect radios.all(radio => (radio.suggestion()?.attempt else 0) <= 4)

    states = next_states(radios)
    if states.is_empty() {
      expect radios.all(radio => radio.settled_number() is not none)
    }

    for state in take states {
      if not seen.has(state) {
        seen.add(state)
        unexplored.push(state)
      }
    }
  }
}
