// These two read a drawn plan, for the simulator's tests too.
pub fn arrival_of(plan: Plan, seat: Seat) -> Tick? {
  plan.steps.first_where(step => step.seat == seat and step.action is :arrives)?.tick
}

// Each restart's tick and downtime, in order.
pub fn restarts_of(plan: Plan, seat: Seat) -> List<(Tick, Int)> {
  plan.steps.filter_map(step => {
    if step.seat == seat and step.action is :restarts(downtime) {
      (step.tick, downtime)
    } else {
      none
    }
  })
}

test "teams arrive within the spread, radios on standby at tick 0, and absent ones never" (
  spread: u16,
  seed: Int,
) {
  var rng = random.new(seed)
  plan = Plan.draw(Settings { spread }, edit rng)
  expect plan.steps.map(step => step.tick).is_sorted()
  for seat, member in plan.members {
    match member.role {
      :team => expect arrival_of(plan, seat) is some(tick) and 0 <= tick <= spread
      :standby => expect arrival_of(plan, seat) == 0
      :absent => expect plan.steps.all(step => step.seat != seat)
    }
  }
}

test "restarts hit teams and radios on standby, from arrival to 40 ticks after the spread" {
  var rng = random.new(1)
  settings = Settings { teams: 2, standby: 2, absent: 2, spread: 10, restarts: 4000 }
  plan = Plan.draw(settings, edit rng)
  expect plan.steps.count(step => step.action is :restarts(_)) == 4000
  for seat, member in plan.members {
    restarts = restarts_of(plan, seat)
    if member.role is :absent {
      expect restarts.is_empty()
    } else {
      ticks = restarts.map(((tick, _)) => tick)
      downtimes = restarts.map(((_, downtime)) => downtime)
      expect ticks.min() == arrival_of(plan, seat).map(tick => tick + 1) and ticks.max() == 50
      expect downtimes.min() == 1 and downtimes.max() == 20
    }
  }
}
