import ./board { Suggestion }
import ./day { day_of }
import ./drawn_days { draw_lines, is_on_at, place_at }
import ./history { Entry }
import ./plan { Plan, arrival_of }
import ./roster { id_text }
import ./settings { Percent, Settings }

type Teams = Int where 1 <= it <= 30
type Few = Int where 0 <= it <= 8
type Patience = Int where 0 <= it <= 60

// Identifiers have dashes in them, so they aren't read as numbers.
fn numbers_in(line: Str) -> List<Int> {
  line.replace("(", "")
    .words()
    .filter_map(word => word.trim_suffix(":").trim_suffix(",").trim_suffix(".").to_int())
}

fn numbers_of(entry: Entry) -> List<Int> {
  match entry.event {
    :suggested(Suggestion { attempt, number, .. }) => [entry.tick, attempt, number]
    :clashed(number, [_], rank) => [entry.tick, number, rank]
    :clashed(number, rivals, rank) => [entry.tick, number, rivals.size, rank]
    :asked_for(number) | :settled(number) => [entry.tick, number]
    :restarted(downtime, kept) => [entry.tick, downtime, kept.number]
    :switched_on | :switched_off | :moved(_) => [entry.tick]
  }
}

fn seat_named_in(simulation: Simulation, line: Str) -> Seat {
  simulation.devices.find_where(device => line.contains(id_text(device.member.id)))
    else panic("no team is named in: {line}")
}

fn check_histories(simulation: Simulation, sections: [Str]) {
  seats = sections.map(section => seat_named_in(simulation, section.lines()[0]))
  expect Set.of(seats).size == seats.size
  expect seats
    .map(seat => arrival_of(simulation.plan, seat) else panic("it has arrived"))
    .is_sorted()

  for at, section in sections {
    device = simulation.devices[seats[at]]
    entries = simulation.histories[seats[at]].entries
    lines = section.lines()
    expect lines[0].ends_with(", behind the ridge") == device.member.is_cut_off
    expect lines[1..].map(line => numbers_in(line)) == entries.map(entry => numbers_of(entry))
    for index, entry in entries {
      if entry.event is :clashed(_, [rival], _) {
        expect seat_named_in(simulation, lines[index + 1]) == rival
      }

      if entry.event is :restarted(_, _) {
        has_settled = lines[..index + 1].any(line => line.contains("settles on"))
        state = if has_settled { "still settled on" } else { "still suggesting" }
        expect lines[index + 1].contains(state)
      }
    }
  }
}

// Each team has one line. Those that have settled come first, in order of number.
fn check_call_numbers(simulation: Simulation, lines: [Str]) {
  seats = lines.map(line => seat_named_in(simulation, line))
  expect Set.of(seats).size == seats.size

  var previous = 0
  for at, line in lines {
    radio = simulation.fleet.radios[seats[at]]
    if radio.settled_number() is some(number) {
      expect numbers_in(line) == [number] and previous < number
      previous = number
    } else {
      expect numbers_in(line)
        == [radio.witnesses.count(is_in => is_in), radio.witnesses.size / 2 + 1]
      previous = Int.max_value()
    }
  }
}

// This goes by the printed histories, as a reader would.
fn latest_settlement_in(report: Str) -> Int? {
  report.lines().filter(line => line.contains("settles on")).map(line => numbers_in(line)[0]).max()
}

// Reads every number back from the report.
fn check_report(settings: Settings) {
  Settings { teams, standby, absent, .. } = settings
  simulation = simulator.run(settings)
  report = text(simulation)
  sections = report.split_text("\n\n").list()
  expect sections.size == teams + 3

  size = teams + standby + absent
  expect numbers_in(sections[0]) == [size, teams, standby, absent, size / 2 + 1]
  check_histories(simulation, sections[1..teams + 1])

  table_lines = sections[teams + 1].lines()[1..]
  expect table_lines.size == teams
  check_call_numbers(simulation, table_lines)

  numbers = simulation.fleet.radios.filter_map(radio => radio.settled_number())
  traffic = simulation.channel.traffic
  var totals: List<Int> = [numbers.size, teams]
  if latest_settlement_in(report) is some(tick) { totals.push(tick) }
  if numbers.max() is some(highest) { totals.extend([highest, 2 * teams - 1]) }
  totals.extend([simulation.now, traffic.heard, traffic.repeated, traffic.lost, traffic.missed])
  expect numbers_in(sections[teams + 2]) == totals
}

test "every number in the report is the simulation's" (
  teams: Teams,
  standby: Few,
  absent: Few,
  cut_off: Few,
  restarts: Few,
  seed: Int,
) {
  check_report(Settings {
    teams,
    standby,
    absent,
    cut_off: min(cut_off, teams),
    restarts,
    patience: 100,
    seed,
  })
}

test "a crowd's high ranks and call numbers are printed in full" {
  settings = Settings { teams: 120, spread: 0 }
  check_report(settings)
  expect text(simulator.run(settings)).contains(", and ranks 120\n")
}

fn is_gap(plan: Plan, tick: Int) -> Bool {
  seats = List.filled_by(plan.members.size, seat => Seat(seat))
  places = seats.filter(seat => is_on_at(plan, seat, tick)).map(seat => place_at(plan, seat, tick))
  places.all(place => 2 * places.count(other => other == place) <= seats.size)
}

fn gaps_line(plan: Plan, end: Int) -> Text {
  is_in = List.filled_by(end + 1, tick => is_gap(plan, tick))
  var gaps = List<Text>(), first = 0
  for tick in 0..=end {
    if not is_in[tick] {
      first = tick + 1
    } else if tick == end or not is_in[tick + 1] {
      gaps.push("{first}-{tick}")
    }
  }

  "Gaps in cover: {if gaps.is_empty() { "none" } else { gaps.join(", ") }}."
}

// Turns a printed history back into the file's lines.
fn events_in(section: Str, team: Str) -> List<Text> {
  var events = List<Text>(), naming: (Text, Text)? = none
  for line in section.lines() {
    words = line.words().list()
    if naming.take() is some((tick, number)) {
      expect words[..4] == ["tick", tick[..], "attempt", "1:"]
      events.push("{tick} {team} asks {number}")
      continue
    }

    match words {
      ["tick", tick, "switches", state] => events.push("{tick} {team} {state}")
      ["tick", tick, "moves", "to", place] => events.push("{tick} {team} moves {place}")
      ["tick", tick, "asks", "for", number] => naming = (tick, number)
      ["tick", tick, "attempt", "1:", ..] => events.push("{tick} {team} asks")
      else => {}
    }
  }

  events
}

test "on any channel, a day's report agrees with its file" (
  seed: Int,
  loss: Percent,
  repeats: Percent,
  patience: Patience,
  steady: Bool,
) {
  lines = draw_lines(seed)
  plan = day_of(lines)
  simulation = simulator.run(Settings { loss, repeats, patience, seed, steady }, plan)
  report = text(simulation)
  expect report.lines().last() == gaps_line(plan, simulation.now)

  events = lines[plan.members.size..].map(line => line.words().list())
  teams = events.filter(words => words[2] == "asks").map(words => words[1])
  ever_on = Set.of(events.filter(words => words[2] == "on").map(words => "{words[1]}"))
  absent = plan.members.size - ever_on.size
  expect report.contains(", {ever_on.size - teams.size} on standby, {absent} absent.")

  histories = report.split_text("\n\n").filter(section => section.starts_with("Team "))
  expect histories.map(section => section.lines()[0].trim_prefix("Team ")) == teams
  for at, team in teams {
    expect events_in(histories[at], team) == lines.filter(line => line.words().get(1) == team)[1..]
  }

  for seat, member in plan.members {
    is_waiting = simulation.fleet.radios[seat].is_waiting()
    is_on = is_on_at(plan, seat, simulation.now)
    expect report.contains("{member.name}  still waiting, with") == (is_waiting and is_on)
    expect report.contains("{member.name}  switched off without a number")
      == (is_waiting and not is_on)

    asking = events.first_where(words => words[1] == member.name and words[2] == "asks")
    named = asking.map(words => words.get(3) else "") else ""
    if simulation.fleet.radios[seat].settled_number() is some(number) {
      note = if named == "" or named == "{number}" { "" } else { "  (asked for {named})" }
      expect report.contains(" {number}  {member.name}{note}\n")
    } else {
      expect not report.lines().any(line => line.contains(member.name) and line.contains("asked"))
    }
  }
}
