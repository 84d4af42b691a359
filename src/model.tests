// Compares the simulator with a slow, plain model of a day, on days that are drawn from a seed.
import random
import ./board { Board, CallNumber, Seat }
import ./day { Day, day_of }
import ./radio { Message, Radio }
import ./report
import ./roster { id_text }
import ./settings { Percent, Settings }
import ./simulator { Traffic }

type Patience = Int where 0 <= it <= 60

// The lines of a day with up to 6 radios. Many of its events share a tick, or interrupt an
// exchange. Half of its teams name a number, which is often taken or too high.
pub fn draw_lines(seed: Int) -> List<Text> {
  var rng = random.new(seed), tick = 0
  size = rng.between(1, 6)
  var lines = List.filled_by(size, n => "radio R{n} {id_text(rng.next())}")
  var is_on = List.filled(size, false), has_asked = List.filled(size, false)
  for _ in 0..rng.below(40) {
    tick += [0, 0, 0, 1, 2, 3, 6, 13][rng.below(8)]
    n = rng.below(size)
    if rng.below(4) == 0 {
      lines.push("{tick} R{n} moves {["base", "base", "hill", "quarry"][rng.below(4)]}")
    } else if is_on[n] and not has_asked[n] and rng.below(3) > 0 {
      number = if rng.below(2) == 0 { " {rng.between(1, size + 1)}" } else { "" }
      lines.push("{tick} R{n} asks{number}")
      has_asked[n] = true
    } else if not is_on[n] or rng.below(2) == 0 {
      lines.push("{tick} R{n} {if is_on[n] { "off" } else { "on" }}")
      is_on[n] = not is_on[n]
    }
  }

  lines
}

// Where a radio is after that tick's events, going by the file alone.
pub fn place_at(plan: Day, seat: Seat, tick: Int) -> Text {
  var place = "base"
  for step in plan.steps {
    if step.seat == seat and step.tick <= tick and step.action is :moves(to) { place = to }
  }

  place
}

pub fn is_on_at(plan: Day, seat: Seat, tick: Int) -> Bool {
  steps = plan.steps.filter(step => step.seat == seat and step.tick <= tick)
  steps.count(step => step.action is :on) > steps.count(step => step.action is :off)
}

fn is_gap(plan: Day, tick: Int) -> Bool {
  seats = List.filled_by(plan.members.size, seat => Seat(seat))
  places = seats.filter(seat => is_on_at(plan, seat, tick)).map(seat => place_at(plan, seat, tick))
  places.all(place => 2 * places.count(other => other == place) <= seats.size)
}

fn gaps_line(plan: Day, end: Int) -> Text {
  is_in = List.filled_by(end + 1, tick => is_gap(plan, tick))
  var gaps = List<Text>(), first = 0
  for tick in 0..=end {
    if not is_in[tick] {
      first = tick + 1
    } else if tick == end or not is_in[tick + 1] {
      gaps.push("{first}-{tick}")
    }
  }

  "Gaps in cover: {if gaps.is_empty() { "none" } else { gaps.join(", ") }}."
}

// A steady run with nothing lost or repeated. It shares only the radios' rules with the simulator.
data Model {
  radios: List<Radio>,
  due: List<Int>,
  sent: List<(Int, Message)> = [],
  traffic: Traffic = Traffic {},
  now: Int = 0,
}

fn Model.send(edit self, messages: [Message]) {
  for message in messages {
    @sent.push((@now, message))
    if message.kind is :post { @due[message.from] = @now + 12 }
  }
}

// It's the named number, unless the radio has heard that another team has it, or hasn't heard of
// enough teams for it. Then it's what the team would suggest if it had named nothing.
fn first_suggestion(take radio: Radio, named: CallNumber?) -> CallNumber? {
  heard = radio.board.slots.filter_map(slot => slot?.number)
  if named is some(number) and not heard.has(number) and number < 2 * (heard.size + 1) {
    return number
  }

  _ = radio.join()
  radio.suggestion()?.number
}

fn Model.run_tick(edit self, plan: Day) {
  for step in plan.steps.filter(step => step.tick == @now) {
    match step.action {
      :on => @due[step.seat] = @now
      :off => @radios[step.seat] = Radio(step.seat, @radios[step.seat].board)
      :asks(named) => {
        first = first_suggestion(@radios[step.seat], named)
        @send(@radios[step.seat].join(named).send)
        expect @radios[step.seat].suggestion()?.number == first
      }
      :moves(_) => {}
    }
  }

  for (_, message) in @sent.filter(((tick, _)) => tick + 3 == @now) {
    is_near = place_at(plan, message.from, @now) == place_at(plan, message.to, @now)
    if is_near and is_on_at(plan, message.to, @now) {
      @send(@radios[message.to].receive(message).send)
      @traffic.heard += 1
    } else {
      @traffic.missed += 1
    }
  }

  for seat in 0..@radios.size {
    if is_on_at(plan, seat, @now) and @due[seat] == @now { @send(@radios[seat].posts()) }
  }
}

fn run_model(plan: Day, patience: Int) -> Model {
  size = plan.members.size
  radios = List.filled_by(size, seat => Radio(seat, Board.blank(size)))
  var model = Model { radios, due: List.filled(size, 0) }
  last_event = plan.steps.map(step => step.tick).max() else 0
  loop {
    model.run_tick(plan)
    is_waiting =
      model.radios.any(each => each.is_waiting() and is_on_at(plan, each.seat, model.now))
    if model.now >= last_event + if is_waiting { patience } else { 0 } { return model }
    model.now += 1
  }
}

test "a steady day ends as the model does" (seed: Int, patience: Patience) {
  plan = day_of(draw_lines(seed))
  model = run_model(plan, patience)
  simulation = simulator.run(Settings { steady: true, loss: 0, repeats: 0, patience }, plan)
  expect simulation.now == model.now and simulation.traffic == model.traffic
  expect simulation.fleet.radios == model.radios
}

test "on any channel, the report agrees with the file" (
  seed: Int,
  loss: Percent,
  repeats: Percent,
  patience: Patience,
  steady: Bool,
) {
  lines = draw_lines(seed)
  plan = day_of(lines)
  simulation = simulator.run(Settings { loss, repeats, patience, seed, steady }, plan)
  text = report.text(simulation)
  expect text.lines().last() == gaps_line(plan, simulation.now)

  events = lines[plan.members.size..].map(line => line.words().list())
  teams = events.filter(words => words[2] == "asks").map(words => words[1])
  ever_on = Set.of(events.filter(words => words[2] == "on").map(words => "{words[1]}"))
  absent = plan.members.size - ever_on.size
  expect text.contains(", {ever_on.size - teams.size} on standby, {absent} absent.")

  histories = text.split_text("\n\n").filter(section => section.starts_with("Team "))
  expect histories.map(history => history.lines()[0].trim_prefix("Team ")) == teams
  for at, team in teams {
    expect events_in(histories[at], team) == lines.filter(line => line.words().get(1) == team)[1..]
  }

  for seat, member in plan.members {
    is_waiting = simulation.fleet.radios[seat].is_waiting()
    is_on = is_on_at(plan, seat, simulation.now)
    expect text.contains("{member.name}  still waiting, with") == (is_waiting and is_on)
    expect text.contains("{member.name}  switched off without a number")
      == (is_waiting and not is_on)

    asking = events.first_where(words => words[1] == member.name and words[2] == "asks")
    named = asking.map(words => words.get(3) else "") else ""
    if simulation.fleet.radios[seat].settled_number() is some(number) {
      note = if named == "" or named == "{number}" { "" } else { "  (asked for {named})" }
      expect text.contains(" {number}  {member.name}{note}\n")
    } else {
      expect not text.lines().any(line => line.contains(member.name) and line.contains("asked"))
    }
  }
}

// Turns a printed history back into the file's lines.
fn events_in(history: Str, team: Str) -> List<Text> {
  var events = List<Text>(), naming: (Text, Text)? = none
  for line in history.lines() {
    words = line.words().list()
    if naming.take() is some((tick, number)) {
      expect words[..4] == ["tick", tick[..], "attempt", "1:"]
      events.push("{tick} {team} asks {number}")
      continue
    }

    match words {
      ["tick", tick, "switches", state] => events.push("{tick} {team} {state}")
      ["tick", tick, "moves", "to", place] => events.push("{tick} {team} moves {place}")
      ["tick", tick, "asks", "for", number] => naming = (tick, number)
      ["tick", tick, "attempt", "1:", ..] => events.push("{tick} {team} asks")
      else => {}
    }
  }

  events
}
