import random
import ./board { CallNumber, Suggestion }
import ./progress

type RosterSize = Int where 1 <= it <= 6
type Named = Int where 1 <= it <= 12

// Each step's number chooses among the seats or the messages that there are.
type Step =
  | join(u16)
  | join_naming(u16, Named)
  | repost(u16)
  | deliver(u16)
  | repeat(u16)
  | lose(u16)
  | restart(u16)

fn Fleet.take_step(edit self, step: Step) {
  match step {
    :join(n) => @join(n % @radios.size)
    :join_naming(n, named) => @join(n % @radios.size, named)
    :repost(n) => @repost(n % @radios.size)
    :restart(n) => @restart(n % @radios.size)
    _ if @air.is_empty() => {}
    :repeat(n) => @deliver(n % @air.size)
    :lose(n) => @discard(n % @air.size)
    :deliver(n) => {
      index = n % @air.size
      @deliver(index)
      @discard(index)
    }
  }
}

fn random_step(edit rng: random.Rng) -> Step {
  n = u16(rng.below(60_000))
  match rng.below(20) {
    0 => :join(n)
    1 => :join_naming(n, rng.between(1, 6))
    2 | 3 => :repost(n)
    4 => :restart(n)
    5 | 6 => :repeat(n)
    7..=10 => :lose(n)
    else => :deliver(n)
  }
}

fn Fleet.settled_numbers(self) -> List<CallNumber?> { @radios.map(radio => radio.settled_number()) }

// Takes a step, and checks the first four rules in NOTES.md.
fn Fleet.check_step(edit self, step: Step) {
  earlier = @settled_numbers()
  @take_step(step)

  later = @settled_numbers()
  for seat, radio in @radios {
    if radio.suggestion() is some(own) { expect own.number < 2 * @team_count() }
    if earlier[seat] is not none { expect later[seat] == earlier[seat] }
    if later[seat] is some(number) {
      expect later.count(other => other == number) == 1
      expect 2 * @disks.count(disk => disk.slots[seat]?.number == number) > @radios.size
    }
  }
}

// Lets only these radios talk, in a random order, until none of them is waiting.
fn Fleet.finish_among(edit self, seats: [Seat], edit rng: random.Rng) {
  for _ in 0..20 {
    for seat in seats { @repost(seat) }
    while not @air.is_empty() {
      index = rng.below(@air.size)
      is_in_range = seats.has(@air[index].from) and seats.has(@air[index].to)
      @check_step(if is_in_range { :deliver(u16(index)) } else { :lose(u16(index)) })
    }

    if not seats.any(seat => @radios[seat].is_waiting()) { return }
  }
}

test "the rules hold after any steps" (roster_size: RosterSize, steps: List<Step>) {
  var fleet = Fleet(roster_size)
  for step in steps { fleet.check_step(step) }
}

test "after a long run of faults, any majority can finish without the rest" (
  roster_size: RosterSize,
  seed: u32,
) {
  var fleet = Fleet(roster_size), rng = random.new(seed)
  for _ in 0..rng.below(200) { fleet.check_step(random_step(edit rng)) }

  majority = rng.sample(List.filled_by(roster_size, seat => Seat(seat)), roster_size / 2 + 1)
  for seat in majority { fleet.check_step(:join(u16(seat))) }
  fleet.finish_among(majority, edit rng)
  expect majority.all(seat => fleet.radios[seat].settled_number() is not none)
}

test "after a long run of faults, each team in turn settles by four rounds with a majority" (
  roster_size: RosterSize,
  seed: u32,
) {
  var fleet = Fleet(roster_size), rng = random.new(seed)
  for _ in 0..rng.below(200) { fleet.check_step(random_step(edit rng)) }

  for team in 0..roster_size {
    var in_range = List.filled_by(roster_size, seat => seat == team)
    while 2 * in_range.count(is_in => is_in) <= roster_size {
      in_range[rng.below(roster_size)] = true
    }

    fleet.join(team)
    progress.settle(edit fleet, team, in_range)
    expect fleet.radios[team].settled_number() is not none
  }
}

test "half of the roster keeps waiting, and finishes when one more radio is in range" {
  var fleet = Fleet(6), rng = random.new(each(0..10))
  for seat in 0..3 { fleet.join(seat) }
  fleet.finish_among([0, 1, 2], edit rng)
  expect fleet.radios[..3].all(radio => radio.is_waiting())

  fleet.finish_among([0, 1, 2, 5], edit rng)
  expect fleet.radios[..3].all(radio => radio.settled_number() is not none)
}

test "a restart of every radio doesn't free a settled number" {
  var fleet = Fleet(3), rng = random.new(1)
  fleet.join(0)
  fleet.finish_among([0, 1], edit rng)
  for seat in 0..3 { fleet.restart(seat) }

  fleet.join(2)
  fleet.finish_among([1, 2], edit rng)
  expect fleet.settled_numbers() == [1, none, 3]
}

test "a restart makes a waiting team forget who has answered, and ask them again" {
  var fleet = Fleet(5), rng = random.new(1)
  fleet.join(0)
  fleet.finish_among([0, 1], edit rng)
  expect fleet.radios[0].witnesses == [true, true, false, false, false]

  fleet.restart(0)
  expect fleet.radios[0].witnesses == [true, false, false, false, false]
  expect fleet.radios[0].suggestion() == Suggestion { attempt: 1, number: 1 }

  fleet.repost(0)
  expect fleet.air.map(post => post.to) == [1, 2, 3, 4]
}

test "a team with a majority and no rival settles on its first attempt" {
  var fleet = Fleet(5)
  fleet.join(3)
  progress.settle_without_rival(edit fleet, 3, [true, false, false, true, true])
  expect fleet.radios[3].suggestion() == Suggestion { attempt: 1, number: 1, is_settled: true }
}

fn Fleet.would_settle(self, message: Message) -> Bool {
  var receiver = copy @radios[message.to]
  _ = receiver.receive(message)
  receiver.settled_number() != @radios[message.to].settled_number()
}

// Messages that are held back pile up, so teams clash on stale boards. A run takes some hundreds of
// steps.
test "every team settles, even if each message that would settle one is held back to the last" (
  roster_size: RosterSize,
  seed: u32,
) {
  var fleet = Fleet(roster_size), rng = random.new(seed)
  for _ in 0..5000 {
    if fleet.settled_numbers().all(number => number is not none) { break }

    step = random_step(edit rng)
    is_held_back = match step {
      :repost(_) => not fleet.air.is_empty()
      :deliver(n) | :repeat(n) | :lose(n) => {
        not fleet.air.all(message => fleet.would_settle(message))
          and fleet.would_settle(fleet.air[n % fleet.air.size])
      }
      else => false
    }

    if not is_held_back { fleet.take_step(step) }
  }

  expect fleet.settled_numbers().all(number => number is not none)
}
