// Days that are drawn from a seed for other tests, and what their files say of each radio.
import random
import ./board { Seat }
import ./plan { Plan }
import ./roster { id_text }

// The lines of a day with up to 6 radios. Many of its events share a tick, or interrupt an
// exchange. Half of its teams name a number, which is often taken or too high.
pub fn draw_lines(seed: Int) -> List<Text> {
  var rng = random.new(seed), tick = 0
  size = rng.between(1, 6)
  var lines = List.filled_by(size, n => "radio R{n} {id_text(rng.next())}")
  var is_on = List.filled(size, false), has_asked = List.filled(size, false)
  for _ in 0..rng.below(40) {
    tick += [0, 0, 0, 1, 2, 3, 6, 13][rng.below(8)]
    n = rng.below(size)
    if rng.below(4) == 0 {
      lines.push("{tick} R{n} moves {["base", "base", "hill", "quarry"][rng.below(4)]}")
    } else if is_on[n] and not has_asked[n] and rng.below(3) > 0 {
      number = if rng.below(2) == 0 { " {rng.between(1, size + 1)}" } else { "" }
      lines.push("{tick} R{n} asks{number}")
      has_asked[n] = true
    } else if not is_on[n] or rng.below(2) == 0 {
      lines.push("{tick} R{n} {if is_on[n] { "off" } else { "on" }}")
      is_on[n] = not is_on[n]
    }
  }

  lines
}

// Where a radio is after that tick's events, going by the file alone.
pub fn place_at(plan: Plan, seat: Seat, tick: Int) -> Text {
  var place = "base"
  for step in plan.steps {
    if step.seat == seat and step.tick <= tick and step.action is :moves(to) { place = to }
  }

  place
}

pub fn is_on_at(plan: Plan, seat: Seat, tick: Int) -> Bool {
  steps = plan.steps.filter(step => step.seat == seat and step.tick <= tick)
  steps.count(step => step.action is :on) > steps.count(step => step.action is :off)
}
