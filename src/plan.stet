// Who is on the roster, and what each radio is going to do and when. A day's file gives a plan, and
// otherwise one is drawn from the seed. The simulator follows both kinds in the same way.
import random
import ./board { CallNumber, Seat }
import ./device { Tick }
import ./roster { Member }
import ./settings { Settings }

// Restarts go on for this many ticks after the last team could arrive, so that some hit settled
// teams.
const restart_window = 40

const max_downtime = 20

// A day has the first four of these, and a drawn plan has the last two.
pub type Action =
  | on
  | off
  | asks(named: CallNumber?)
  | moves(place: Text)
  | arrives                  // It switches on, and if it's a team, it asks later in that tick.
  | restarts(downtime: Int)  // It switches off, and comes back on by itself.

pub data Step { tick: Tick, seat: Seat, action: Action }

pub type Plan {
  pub readonly members: List<Member>,  // by seat, so in order of identifier
  pub readonly steps: List<Step>,      // in the order that they happen
}
  // These are the limits on every run. An `off` counts as a restart.
  claim @members.size <= 500
  claim @steps.count(step => step.action is :off | :restarts(_)) <= 100_000

pub fn Plan.new(take members: List<Member>, take steps: List<Step>) -> Plan {
  proved require members.size <= 500
  proved require steps.count(step => step.action is :off | :restarts(_)) <= 100_000

  Plan { members, steps }
}

// The tick of the last step, or the end of a restart if that's later.
pub fn Plan.last_tick(self) -> Tick {
  var last = @steps.last()?.tick else 0
  for step in reverse @steps {
    if step.tick + max_downtime <= last { break }  // No earlier restart can end after that.
    if step.action is :restarts(downtime) { last = max(last, step.tick + downtime) }
  }

  last
}

pub fn Plan.draw(settings: Settings, edit rng: random.Rng) -> Plan {
  members = roster.draw(settings, edit rng)
  arrivals = draw_arrivals(members, settings.spread, edit rng)
  var steps = copy arrivals
  steps.reserve(settings.restarts)
  for drawn in 0..settings.restarts {
    invariant steps.count(step => step.action is :off | :restarts(_)) == drawn

    arrival = rng.choice(arrivals) else break
    tick = rng.between(arrival.tick + 1, settings.spread + restart_window)
    steps.push(Step { tick, seat: arrival.seat, action: :restarts(rng.between(1, max_downtime)) })
  }

  // Within a tick, the restart that was drawn last happens first. A seed's report depends on that.
  steps.reverse()
  steps.sort_by_int(step => step.tick)
  Plan(members, steps)
}

fn draw_arrivals(members: [Member], spread: Tick, edit rng: random.Rng) -> List<Step> {
  claim result.count(step => step.action is :off | :restarts(_)) == 0

  var arrivals = List<Step>()
  for seat, member in members {
    match member.role {
      :team => arrivals.push(Step { tick: rng.between(0, spread), seat, action: :arrives })
      :standby => arrivals.push(Step { tick: 0, seat, action: :arrives })
      :absent => {}
    }
  }

  arrivals
}
