import ./channel { Traffic }
import ./day { day_of, parse, roster_of }
import ./drawn_days { draw_lines, is_on_at, place_at }
import ./plan { arrival_of, restarts_of }
import ./radio { Radio }
import ./settings { Percent }

type Few = Int where 0 <= it <= 5
type Spread = Int where 0 <= it <= 150
type Patience = Int where 0 <= it <= 150
type Reconnect = Int where 0 <= it <= 150
type LateReconnect = Int where 0 <= it <= 1000
type Restarts = Int where 0 <= it <= 40
type Loss = Int where 0 <= it <= 70

fn Simulation.numbers(self) -> List<CallNumber> {
  @fleet.radios.filter_map(radio => radio.settled_number())
}

fn Simulation.messages_sent(self) -> Int {
  @fleet.air.size + @channel.traffic.heard + @channel.traffic.lost + @channel.traffic.missed
}

fn Simulation.can_reach(self, from: Seat, to: Seat) -> Bool {
  @channel.can_reach(@devices[from], @devices[to], @now)
}

// How many teams have taken part by the end of that tick.
fn teams_by(plan: Plan, tick: Tick) -> Int {
  plan.steps.count(step => {
    is_team = plan.members[step.seat].role is :team
    is_team and step.tick <= tick and step.action is :asks(_) | :arrives
  })
}

// How many radios have been on by the end of that tick.
fn radios_by(plan: Plan, tick: Tick) -> Int {
  steps = plan.steps.filter(step => step.tick <= tick and step.action is :on | :arrives)
  Set.of(steps.map(step => step.seat)).size
}

// This goes by the plan, and not by what the simulator has noted of it.
fn is_off(plan: Plan, seat: Seat, now: Tick) -> Bool {
  arrival = arrival_of(plan, seat) else return true
  now < arrival or restarts_of(plan, seat).any(((tick, downtime)) => tick <= now < tick + downtime)
}

// A team's history has to be attempts 1, 2, 3 and so on, with a clash between each two, and then at
// most one settlement. That has to agree with what its radio says at the end.
fn Simulation.check_history(self, seat: Seat) {
  is_day = @gaps is not none
  var attempts = 0, trying: CallNumber? = none, settled: CallNumber? = none
  for entry in @histories[seat].entries {
    match entry.event {
      :asked_for(_) => expect is_day and attempts == 0
      :suggested(suggestion) => {
        attempts += 1
        expect suggestion.attempt == attempts and trying is none and settled is none
        expect suggestion.number < 2 * teams_by(@plan, entry.tick)
        trying = suggestion.number
      }
      :clashed(number, rivals, _) => {
        expect trying.take() == number
        expect not rivals.is_empty() and not rivals.has(seat)
      }
      :settled(number) => {
        expect trying.take() == number
        expect 2 * radios_by(@plan, entry.tick) > @devices.size
        settled = number
      }
      :restarted(_, kept) => {
        expect kept.attempt == attempts
        expect kept.number == if kept.is_settled { settled } else { trying }
      }
      :switched_on | :switched_off | :moved(_) => expect is_day
    }
  }

  expect (attempts > 0) == (@devices[seat].member.role is :team)
  expect settled == @fleet.radios[seat].settled_number()
}

// Goes through the ticks that `run` does, and passes on the simulation before and after each.
fn watch_ticks(settings: Settings, day: Plan?, check: fn(Simulation, Simulation)) {
  finished = run(settings, day)
  var simulation = Simulation(settings, day)
  for tick in 0..=finished.now {
    simulation.now = tick
    earlier = copy simulation
    simulation.run_tick()
    check(earlier, simulation)
  }

  expect simulation.devices == finished.devices and simulation.histories == finished.histories
  expect simulation.posts_at == finished.posts_at
  expect simulation.channel.traffic == finished.channel.traffic
}

// Whole runs

test "with a majority every team gets its own number, and without one none does" (
  teams: Few,
  standby: Few,
  absent: Few,
  spread: Spread,
  loss: Loss,
  repeats: Percent,
  restarts: Restarts,
  seed: Int,
  steady: Bool,
) {
  has_majority = teams + standby > absent
  patience = if has_majority { 100_000 } else { 300 }
  simulation = run(Settings {
    teams,
    standby,
    absent,
    spread,
    loss,
    repeats,
    restarts,
    patience,
    seed,
    steady,
  })

  expect Set.of(simulation.numbers()).size == if has_majority { teams } else { 0 }
  for seat in 0..simulation.devices.size { simulation.check_history(seat) }
}

test "two teams on a long roster get numbers from 1 to 3" {
  numbers = run(Settings { teams: 2, standby: 30, absent: 20, seed: each(0..10) }).numbers()
  expect numbers.size == 2 and numbers.all(number => number <= 3)
}

// With no randomness left, teams that once fell into step could clash forever.
test "in a steady run with no faults, teams that arrive close together all settle" {
  settings = Settings { teams: each(2..=6), standby: each(0, 2), absent: 1, spread: each(0, 2, 6) }
  simulation =
    run(Settings { ..settings, loss: 0, repeats: 0, restarts: 0, seed: each(0..4), steady: true })
  expect Set.of(simulation.numbers()).size == settings.teams
}

test "after any day, every team has its own number once all the radios gather" (
  loss: Loss,
  repeats: Percent,
  seed: Int,
  steady: Bool,
) {
  var lines = draw_lines(seed)
  drawn = day_of(lines)
  tick = drawn.steps.last()?.tick else 0
  for seat, member in drawn.members {
    if not is_on_at(drawn, seat, tick) { lines.push("{tick} {member.name} on") }
    lines.push("{tick} {member.name} moves camp")
  }

  plan = day_of(lines)
  simulation = run(Settings { loss, repeats, seed, steady }, plan)
  expect Set.of(simulation.numbers()).size == plan.steps.count(step => step.action is :asks(_))
  for seat in 0..plan.members.size { simulation.check_history(seat) }
}

test "a run ends once all that's planned is over and nobody waits, or patience runs out" (
  absent: Few,
  cut_off: Few,
  restarts: Restarts,
  reconnect: LateReconnect?,
  patience: Patience,
  seed: Int,
) {
  settings = Settings { standby: 0, absent, cut_off, restarts, reconnect, patience, seed }
  plan = Simulation(settings).plan
  var last_planned = reconnect else 0
  for seat in 0..plan.members.size {
    last_planned = max(last_planned, arrival_of(plan, seat) else 0)
    for (tick, downtime) in restarts_of(plan, seat) {
      last_planned = max(last_planned, tick + downtime)
    }
  }

  simulation = run(settings)
  settled_at = simulation.histories
    .flat_map(history => history.entries)
    .filter(entry => entry.event is :settled(_))
    .map(entry => entry.tick)
  expect simulation.now
    == if settled_at.size == 5 {
      max(last_planned, settled_at.max() else 0)
    } else {
      last_planned + patience
    }
}

// Seeds

test "a seed decides the whole run" {
  (first, again) = (run(Settings { seed: 7 }), run(Settings { seed: 7 }))
  expect first.devices == again.devices and first.histories == again.histories
  expect first.devices != run(Settings { seed: 8 }).devices
}

test "different seeds give different rosters, however large they are" {
  var seeds = Set.of(List.filled_by(2000, seed => seed))
  for bit in 0..63 { seeds.extend([1 << bit, -(1 << bit)]) }

  rosters = seeds.map(seed => Simulation(Settings { seed }).devices.map(device => device.member.id))
  expect Set.of(rosters).size == seeds.size
}

test "on a day, the seed decides which messages are lost and repeated" {
  names = List.filled_by(40, n => "R{n}")
  switch_ons = names.map(name => "0 {name} on\n").join("")
  plan = parse(roster_of(names.map(name => name[..])) + switch_ons + "0 R0 asks")
  settings = Settings { loss: 30, repeats: 30, steady: each(false, true) }
  traffic = run(settings, plan).channel.traffic
  expect traffic.lost > 0 and traffic.repeated > 0
  expect run(settings, plan).channel.traffic == traffic
  expect run(Settings { ..settings, seed: 2 }, plan).channel.traffic != traffic
}

// Arrivals and posting

test "teams arrive all through the spread, and make their first suggestion on arriving" {
  settings = Settings { teams: 40, standby: 0, spread: each(0, 3, 1000), restarts: 0 }
  simulation = run(settings)
  arrivals = simulation.teams.filter_map(seat => arrival_of(simulation.plan, seat))
  expect simulation.teams.map(seat => simulation.histories[seat].entries[0].tick) == arrivals
  expect arrivals.size == 40 and arrivals.all(tick => tick <= settings.spread)
  expect arrivals.any(tick => 10 * tick <= settings.spread)
  expect arrivals.any(tick => 10 * tick >= 9 * settings.spread)
}

test "a waiting team posts every 12 ticks to the very end, and at once when it's back on" {
  settings = Settings { teams: 1, standby: 0, absent: 1, restarts: 4, seed: each(0..5) }
  plan = Simulation(settings).plan
  team = plan.members.find_where(member => member.role is :team) else panic("no team")

  var due = 0
  watch_ticks(settings, none, (earlier, later) => {
    posts = later.messages_sent() - earlier.messages_sent()
    if is_off(plan, team, later.now) {
      expect posts == 0
      due = later.now + 1
    } else if later.now == due {
      expect posts == 1
      due += 12
    } else {
      expect posts == 0
    }
  })
}

test "when every message is lost, teams keep posting until patience runs out" {
  simulation = run(Settings { loss: 100, spread: 0, restarts: 0, patience: 1200 })
  expect simulation.now == 1200 and simulation.numbers().is_empty()

  // Five teams each post to eight radios, on tick 0 and then a hundred times more.
  expect simulation.channel.traffic == Traffic { lost: 5 * 8 * 101 - simulation.fleet.air.size }
}

test "in a steady run, teams post in order of identifier, and replies follow in that order" {
  settings = Settings { teams: 3, standby: 0, absent: 0, spread: 0, restarts: 0, steady: true }
  var routes = List<List<(Seat, Seat)>>()
  watch_ticks(Settings { ..settings, loss: 0, repeats: 0, seed: each(0..5) }, none, (_, later) => {
    routes.push(later.fleet.air.map(message => (message.from, message.to)))
  })

  expect routes[0] == [(0, 1), (0, 2), (1, 0), (1, 2), (2, 0), (2, 1)]
  expect routes[3] == [(1, 0), (2, 0), (0, 1), (2, 1), (0, 2), (1, 2)]
}

// Restarts

test "every restart happens, before or after settling, and a radio is silent while it's off" {
  simulation = run(Settings { standby: 0, restarts: 20, seed: each(0..5) })
  var restarts = 0
  for history in simulation.histories {
    var off_until = 0
    for entry in history.entries {
      if entry.event is :restarted(downtime, _) {
        restarts += 1
        off_until = max(off_until, entry.tick + downtime)
      } else {
        expect entry.tick >= off_until
      }
    }
  }

  expect restarts == 20 and simulation.numbers().size == 5
}

test "a restart wipes a radio's memory, and one that's off neither hears nor sends" (
  teams: Few,
  standby: Few,
  absent: Few,
  restarts: Restarts,
  seed: Int,
) {
  settings = Settings { teams, standby, absent, restarts, patience: 30, seed }
  plan = Simulation(settings).plan
  watch_ticks(settings, none, (earlier, later) => {
    for seat, radio in earlier.fleet.radios {
      if not is_off(plan, seat, later.now) { continue }

      is_restarting = restarts_of(plan, seat).any(((tick, _)) => tick == later.now)
      expect later.fleet.radios[seat]
        == if is_restarting { Radio(seat, radio.board) } else { radio }
      expect later.fleet.air.all(message => message.from != seat or earlier.fleet.air.has(message))
    }
  })
}

test "a team's history has each planned restart, and none cuts an earlier one short" (
  restarts: Restarts,
  seed: Int,
) {
  settings = Settings { restarts, seed }
  simulation = run(settings)
  for seat, device in simulation.devices {
    if device.member.role is not :team { continue }

    var planned = List<(Tick, Int)>(), back_at = 0
    for (tick, downtime) in restarts_of(simulation.plan, seat) {
      back_at = max(back_at, tick + downtime)
      planned.push((tick, back_at - tick))
    }

    recorded = simulation.histories[seat].entries.filter_map(entry => {
      if entry.event is :restarted(downtime, _) { (entry.tick, downtime) } else { none }
    })

    expect recorded == planned
  }
}

test "a team's radio is off exactly when the latest restart in its history says so" (
  teams: Few,
  restarts: Restarts,
  seed: Int,
) {
  watch_ticks(Settings { teams, standby: 0, absent: 0, restarts, seed }, none, (_, later) => {
    for seat in 0..teams {
      var back_at = arrival_of(later.plan, seat) else panic("every team arrives")
      for entry in later.histories[seat].entries {
        if entry.event is :restarted(downtime, _) { back_at = entry.tick + downtime }
      }

      expect later.can_reach(seat, seat) == (later.now >= back_at)
    }
  })
}

// How long messages take

test "a message takes 3 ticks on average, and some take much longer than others" {
  // Only the 300 posts of tick 0 are sent before tick 12. A third of those in the air should land
  // on each tick, which leaves 200, then 133, and 12 after eight.
  settings = Settings { teams: 1, standby: 0, absent: 300, spread: 0, restarts: 0 }
  var in_air = List<Int>()
  watch_ticks(
    Settings { ..settings, patience: 8 },
    none,
    (_, later) => in_air.push(later.fleet.air.size),
  )
  expect in_air[0] == 300
  expect 176 <= in_air[1] <= 224 and 108 <= in_air[2] <= 159 and 2 <= in_air[8] <= 21
}

test "on a day, a team's first post and its reply take at least 2 ticks, and 6 on average" {
  plan = parse(roster_of(["Ash", "Truck"]) + "0 Ash on\n0 Truck on\n0 Ash asks")
  ticks = List.filled_by(1000, seed => run(Settings { loss: 0, repeats: 0, seed }, plan).now)

  // This allows three standard deviations.
  expect 5671 <= ticks.sum() <= 6329
  expect ticks.min() == 2
}

test "in a steady run, a tick lands just the messages that were sent 3 ticks before" (
  teams: Few,
  loss: Loss,
  repeats: Percent,
  restarts: Restarts,
  seed: Int,
) {
  settings = Settings { teams, loss, repeats, restarts, patience: 30, seed, steady: true }
  var sent: List<Int> = [0, 0, 0]
  watch_ticks(settings, none, (earlier, later) => {
    landed = sent[sent.size - 3]
    sent.push(later.messages_sent() - earlier.messages_sent())
    expect later.fleet.air.size == sent.last_items(3).sum()

    still_flying = earlier.fleet.air[landed..]
    expect later.fleet.air[..still_flying.size] == still_flying
  })
}

test "on any day, a tick lands only what was in the air, so an attempt takes at least 2 ticks" (
  loss: Loss,
  repeats: Percent,
  seed: Int,
  steady: Bool,
) {
  plan = day_of(draw_lines(seed))
  settings = Settings { loss, repeats, patience: 30, seed, steady }
  watch_ticks(settings, plan, (earlier, later) => {
    expect later.fleet.air.size >= later.messages_sent() - earlier.messages_sent()
  })

  for history in run(settings, plan).histories {
    var began_at = 0
    for entry in history.entries {
      match entry.event {
        :suggested(_) => began_at = entry.tick
        :clashed(_, _, _) | :settled(_) =>
          expect entry.tick >= began_at + 2 or plan.members.size == 1
        else => {}
      }
    }
  }
}

// Who can be reached

test "on every tick, a radio can be reached exactly if it's on and no ridge is in the way" (
  cut_off: Few,
  reconnect: Reconnect?,
  restarts: Restarts,
  seed: Int,
) {
  settings = Settings { standby: 2, cut_off, reconnect, restarts, patience: 30, seed }
  plan = Simulation(settings).plan
  watch_ticks(settings, none, (_, later) => {
    is_ridge_in_force = later.now < (reconnect else Int.max_value())
    for to, receiver in plan.members {
      is_listening = not is_off(plan, to, later.now)
      for from, sender in plan.members {
        is_blocked = is_ridge_in_force and sender.is_cut_off != receiver.is_cut_off
        expect later.can_reach(from, to) == (is_listening and not is_blocked)
      }
    }
  })
}

test "only the side of the ridge with a majority settles, and in an even split neither does" (
  cut_off: Few,
  seed: Int,
) {
  simulation = run(Settings { teams: 6, standby: 0, absent: 0, cut_off, patience: 1000, seed })
  for seat, device in simulation.devices {
    side_size = if device.member.is_cut_off { cut_off } else { 6 - cut_off }
    expect simulation.fleet.radios[seat].is_waiting() == (side_size <= 3)
  }
}

test "teams that were cut off get their own numbers once they're back in range" (
  cut_off: Few,
  seed: Int,
) {
  simulation = run(Settings { teams: 6, standby: 0, absent: 0, cut_off, reconnect: 300, seed })
  expect Set.of(simulation.numbers()).size == 6
  for seat in 0..6 { simulation.check_history(seat) }
}

test "until the reconnection, no radio learns anything from across the ridge" (
  cut_off: Few,
  standby: Few,
  reconnect: Reconnect?,
  seed: Int,
) {
  settings = Settings { standby, cut_off, reconnect, patience: 100, seed }
  watch_ticks(settings, none, (_, later) => {
    if reconnect is some(tick) and later.now >= tick { return }

    sides = later.devices.map(device => device.member.is_cut_off)
    for seat, radio in later.fleet.radios {
      for other, side in sides {
        if side != sides[seat] {
          expect radio.board.slots[other] is none and not radio.witnesses[other]
        }
      }
    }
  })
}

test "on any day, a radio that's off sends and hears nothing, and none hears another place" (
  loss: Loss,
  repeats: Percent,
  seed: Int,
  steady: Bool,
) {
  plan = day_of(draw_lines(seed))
  settings = Settings { loss, repeats, patience: 30, seed, steady }
  watch_ticks(settings, plan, (earlier, later) => {
    now = later.now
    for seat, radio in earlier.fleet.radios {
      is_on = is_on_at(plan, seat, now)
      is_near = List.filled_by(plan.members.size, other => {
        place_at(plan, other, now) == place_at(plan, seat, now)
      })

      for other in 0..is_near.size {
        expect later.can_reach(other, seat) == (is_on and is_near[other])
        if later.fleet.radios[seat].witnesses[other] and not radio.witnesses[other] {
          expect is_on and is_near[other]
        }
      }

      // A team can ask and then switch off, all in one tick.
      steps = plan.steps.filter(step => step.tick == now and step.seat == seat)
      if is_on or steps.any(step => step.action is :asks(_)) { continue }

      expect later.fleet.radios[seat].board == radio.board
      expect later.fleet.air.all(message => message.from != seat or earlier.fleet.air.has(message))
    }
  })
}

// Visits

// Whether a radio is on at this place for 15 ticks, from just after the events of the first, and
// neither switches nor moves. This goes by the file alone.
fn stays_15_ticks(plan: Plan, seat: Seat, place: Str, first: Tick) -> Bool {
  is_on_at(plan, seat, first) and place_at(plan, seat, first) == place and plan.steps.all(step => {
    step.seat != seat or step.action is :asks(_) or not (first < step.tick < first + 15)
  })
}

// Expects each 15 ticks that a waiting team spends with a majority to end an attempt.
fn check_visits(plan: Plan, repeats: Percent, seed: Int) {
  simulation = run(Settings { steady: true, loss: 0, repeats, patience: 30, seed }, plan)
  seats = List.filled_by(plan.members.size, seat => Seat(seat))
  for team in simulation.teams {
    history = simulation.histories[team].entries
    asked = history.first_where(entry => entry.event is :suggested(_)) else panic("it has asked")
    ends = history.filter(entry => entry.event is :settled(_) | :clashed(_, _, _))
    last_start = simulation.histories[team].settled_tick() else (simulation.now - 14)
    for first in asked.tick..=last_start {
      place = place_at(plan, team, first)
      company = seats.filter(seat => stays_15_ticks(plan, seat, place, first))
      if company.has(team) and 2 * company.size > seats.size {
        expect ends.any(entry => first <= entry.tick < first + 15)
      }
    }
  }
}

test "on any steady day with no losses, 15 ticks with a majority end a team's attempt" (
  repeats: Percent,
  seed: Int,
) {
  check_visits(day_of(draw_lines(seed)), repeats, seed)
}

test "15 ticks with a majority end an attempt, whenever they start and whatever came just before" {
  (earlier, at_start) = each(
    ("Ash on", "Ash off"),
    ("Elm off", "Elm on"),
    ("Elm moves quarry", "Elm moves hill"),
    ("Oak off", "Oak on"),
    ("Oak asks", "Ash on"),
  )
  (lead, repeats) = (each(0..=7), each(0, 100))
  for first in 10..22 {
    events = """
      0 Elm moves hill
      0 Oak moves hill
      0 Elm on
      0 Oak on
      0 Fir on
      0 Elm asks
      {first - lead} {earlier}
      {first} {at_start}
      {first} Fir moves hill
      {first + 15} Fir moves base
      """
    check_visits(parse(roster_of(["Elm", "Oak", "Fir", "Ash"]) + events), repeats, 1)
  }
}
