// Puts a finished simulation into words.
import ./board { Seat }
import ./history { Event }
import ./radio { majority_of }
import ./roster { Role }
import ./simulator { Simulation }

pub fn text(simulation: Simulation) -> Text {
  teams = simulation.teams
  var sections: List<Text> = [heading(simulation)]
  for seat in teams { sections.push(team_history(simulation, seat)) }
  if not teams.is_empty() { sections.push(call_numbers(simulation, teams)) }
  sections.push(totals(simulation))
  sections.join("\n")
}

fn heading(simulation: Simulation) -> Text {
  size = simulation.devices.size
  teams = count_with_role(simulation, :team).with_noun("team", "teams")
  standby = count_with_role(simulation, :standby)
  absent = count_with_role(simulation, :absent)
  "Roster of {size}: {teams}, {standby} on standby, {absent} absent. "
    + "A majority is {majority_of(size)}.\n"
}

fn count_with_role(simulation: Simulation, role: Role) -> Int {
  simulation.devices.count(device => device.member.role == role)
}

fn team_history(simulation: Simulation, seat: Seat) -> Text {
  width = "{simulation.now}".size
  note = if simulation.devices[seat].member.is_cut_off { ", behind the ridge" } else { "" }
  var lines = "Team {name(simulation, seat)}{note}\n"
  for entry in simulation.histories[seat].entries {
    tick = "{entry.tick}".pad_start(width)
    lines.add("  tick {tick}  {describe(simulation, entry.event)}\n")
  }

  lines
}

fn describe(simulation: Simulation, event: Event) -> Text {
  match event {
    :asked_for(number) => "asks for {number}"
    :suggested(suggestion) => "attempt {suggestion.attempt}: suggests {suggestion.number}"
    :clashed(number, rivals, rank) => {
      who = if rivals is [rival] { name(simulation, rival) } else { "{rivals.size} teams" }
      "clashes on {number} with {who}, and ranks {rank}"
    }
    :settled(number) => "settles on {number}"
    :restarted(downtime, kept) => {
      state = if kept.is_settled { "settled on" } else { "suggesting" }
      "restarts, off for {downtime.with_noun("tick", "ticks")}, still {state} {kept.number}"
    }
    :switched_on => "switches on"
    :switched_off => "switches off"
    :moved(place) => "moves to {place}"
  }
}

// Lists the settled teams by number, and then those that are waiting.
fn call_numbers(simulation: Simulation, teams: [Seat]) -> Text {
  radios = simulation.fleet.radios
  var lines = "Call numbers\n"
  for seat in teams.sorted_by(seat => radios[seat].settled_number() else Int.max_value()) {
    if radios[seat].settled_number() is some(number) {
      named = simulation.devices[seat].named_number
      note = if named is some(wanted) and wanted != number { "  (asked for {wanted})" } else { "" }
      lines.add("  {"{number}".pad_start(3)}  {name(simulation, seat)}{note}\n")
    } else if not simulation.devices[seat].is_on(simulation.now) {
      lines.add("    -  {name(simulation, seat)}  switched off without a number\n")
    } else {
      reached = "{radios[seat].witness_count()} of the {majority_of(radios.size)}"
      lines.add("    -  {name(simulation, seat)}  still waiting, with {reached} radios it needs\n")
    }
  }

  lines
}

fn totals(simulation: Simulation) -> Text {
  team_count = simulation.fleet.team_count()
  numbers = simulation.fleet.radios.filter_map(radio => radio.settled_number())
  var lines = "{numbers.size.with_commas()} of {team_count.with_noun("team", "teams")} settled"
  if history.last_settled_tick(simulation.histories) is some(tick) { lines.add(" by tick {tick}") }
  lines.add(".")
  if numbers.max() is some(highest) {
    lines.add(" The highest number is {highest}, and the limit is {2 * team_count - 1}.")
  }

  lines.add("\nThe run ended at tick {simulation.now}.\n")

  traffic = simulation.channel.traffic
  lines.add("Messages: {traffic.heard} heard ({traffic.repeated} of them twice), ")
  lines.add("{traffic.lost} lost, {traffic.missed} out of reach.\n")
  if simulation.gaps is some(gaps) {
    stretches = gaps.list.map(gap => "{gap.first}-{gap.last}")
    lines.add(
      "Gaps in cover: {if stretches.is_empty() { "none" } else { stretches.join(", ") }}.\n"
    )
  }

  lines
}

fn name(simulation: Simulation, seat: Seat) -> Text { simulation.devices[seat].member.name }
