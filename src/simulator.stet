// Drives a fleet through time. It follows a plan, and decides what becomes of each message. It can
// change the radios only through Fleet's methods.
import random
import ./board { CallNumber, Seat }
import ./cover { Gaps, has_cover, is_covered }
import ./device { Device, Tick }
import ./fleet { Fleet }
import ./history { History }
import ./plan { Action, Plan }
import ./radio { Message }
import ./settings { Percent, Settings }

// A message has one chance in this many of landing on each tick, so messages overtake each other.
// In a steady run, it takes exactly this many ticks.
const mean_delay = 3

// A waiting team posts again after this many ticks, which is two round trips on average.
const repost_interval = 4 * mean_delay

// What became of the messages that landed. Those that are `missed` were for a radio that was off or
// out of range.
pub data Traffic { heard: Int = 0, repeated: Int = 0, lost: Int = 0, missed: Int = 0 }

pub type Simulation {
  pub readonly plan: Plan,
  pub readonly fleet: Fleet,
  pub readonly devices: List<Device>,     // by seat
  pub readonly histories: List<History>,  // by seat
  pub readonly teams: List<Seat> = [],    // in the order that they asked
  pub readonly traffic: Traffic = Traffic {},
  pub readonly now: Tick = 0,
  pub readonly gaps: Gaps? = none,  // These are kept only for a day.
  steps_taken: Size = 0,
  posts_at: List<Tick?>,  // by seat, when a team is next due to post, or none if it isn't one yet
  landing_ticks: List<Tick> = [],  // In a steady run, there's one for each message in the air.
  air_at_start: ProofOnly<List<Message>> = proof_only([]),  // as it was when this tick began
  settings: Settings,
  rng: random.Rng,
}
  // No run is larger than this, since its memory grows with the cube of the count of teams.
  claim @devices.size == @fleet.radios.size <= 500
  claim @plan.steps.count(step => step.action is :off | :restarts(_)) <= 100_000

  // A steady run notes landing ticks only for messages that have been sent.
  claim if @settings.steady { @landing_ticks.size <= @fleet.air.size }

// Runs until all that's planned has happened and no team that's on is waiting, or else patience
// runs out. Without a day, the roster and the plan are drawn from the seed.
pub fn run(settings: Settings, take day: Plan? = none) -> Simulation {
  var simulation = Simulation(settings, day)
  last_planned = max(simulation.plan.last_tick(), settings.reconnect else 0)
  loop {
    simulation.run_tick()
    if simulation.now >= last_planned and not simulation.has_waiting_team_on() { break }
    if simulation.now >= last_planned + settings.patience { break }
    simulation.now += 1
  }

  simulation
}

fn Simulation.new(settings: Settings, take day: Plan? = none) -> Simulation {
  var rng = random.new(settings.seed)
  gaps = day.map(_ => Gaps())
  plan = take day else Plan.draw(settings, edit rng)
  size = plan.members.size
  Simulation {
    fleet: Fleet(size),
    devices: plan.members.map(member => Device { member }),
    histories: List.filled(size, History()),
    posts_at: List.filled(size, none),
    gaps,
    plan,
    settings,
    rng,
  }
}

pub fn Simulation.has_waiting_team(self) -> Bool { @fleet.radios.any(radio => radio.is_waiting()) }

fn Simulation.has_waiting_team_on(self) -> Bool {
  @fleet.radios.any(radio => radio.is_waiting() and @devices[radio.seat].is_on(@now))
}

fn Simulation.run_tick(edit self) {
  // A day's gaps gain this tick exactly if no place has a majority on, and otherwise don't change.
  claim if old @gaps is some(earlier) {
    @gaps is some(later) and every tick: Int {
      later.has(tick) == (earlier.has(tick) or (tick == @now and not is_covered(@devices, @now)))
    }
  }

  @air_at_start = proof_only(@fleet.air)
  carried_over = @fleet.air.size  // A team that asks now adds its posts, which can't land yet.
  @follow_plan()
  @exchange_messages(carried_over)
  if edit @gaps is some(gaps) and not has_cover(@devices, @now) { gaps.add(@now) }
}

fn Simulation.follow_plan(edit self) {
  claim (old @fleet.air).is_prefix_of(@fleet.air)

  while @plan.steps.get(@steps_taken) is some(next) and next.tick == @now {
    @act(next.seat, next.action)
    @steps_taken += 1
  }
}

// No radio has switched or moved, and those that are off have neither changed nor sent anything.
spec fn Simulation.is_quiet_since(self, earlier: Simulation) -> Bool {
  @now == earlier.now
    and @devices.size == earlier.devices.size
    and (every seat, device in @devices {
      device.place == earlier.devices[seat].place
        and device.is_on(@now) == earlier.devices[seat].is_on(@now)
        and (device.is_on(@now) or @fleet.radios[seat] == earlier.fleet.radios[seat])
    })
    and every message in @fleet.air {
      @devices[message.from].is_on(@now) or earlier.fleet.air.has(message)
    }
}

// The first `count` messages in the air have been there, in those positions, since the tick began.
spec fn Simulation.are_from_earlier_ticks(self, count: Int) -> Bool {
  count <= @air_at_start.size
    and count <= @fleet.air.size
    and every index in 0..count { @fleet.air[index] == @air_at_start[index] }
}

fn Simulation.exchange_messages(edit self, carried_over: Size) {
  proved require @are_from_earlier_ticks(carried_over)
  proved require if @settings.steady { @landing_ticks.size <= carried_over }
  claim @is_quiet_since(old self)

  if @settings.steady { @land_in_order() } else { @land_at_random(carried_over) }

  for seat in 0..@devices.size {
    if @posts_at[seat] is some(tick) and tick <= @now and @devices[seat].is_on(@now) { @post(seat) }
  }

  if @settings.steady { @landing_ticks.grow_to(@fleet.air.size, @now + mean_delay) }
}

fn Simulation.act(edit self, seat: Seat, action: Action) {
  match action {
    :on => {
      @devices[seat].on_from = @now
      @histories[seat].record(@now, :switched_on)
    }
    :off => {
      @switch_off(seat, none)
      @histories[seat].record(@now, :switched_off)
    }
    :asks(named) => {
      @devices[seat].named_number = named
      if named is some(number) { @histories[seat].record(@now, :asked_for(number)) }
      @join(seat, named)
    }
    :moves(place) => {
      @devices[seat].place = place
      @histories[seat].record(@now, :moved(place))
    }
    :arrives => {
      @devices[seat].on_from = @now
      if @devices[seat].member.role is :team { @posts_at[seat] = @now }
    }
    :restarts(downtime) => {
      // The radio may be off for longer already, from an earlier restart.
      on_from = @devices[seat].on_from else panic("a radio restarts only after it has arrived")
      back_at = max(on_from, @now + downtime)
      @switch_off(seat, back_at)
      if @fleet.radios[seat].suggestion() is some(kept) {
        @histories[seat].record(@now, :restarted(back_at - @now, kept))
      }
    }
  }
}

// The radio loses its memory, so a team is due to post again as soon as it's back on.
fn Simulation.switch_off(edit self, seat: Seat, until: Tick?) {
  @fleet.restart(seat)
  @devices[seat].on_from = until
  if @posts_at[seat] is not none { @posts_at[seat] = @now }
}

// A team that has just arrived posts by asking. One that has settled has nothing to send.
fn Simulation.post(edit self, seat: Seat) {
  proved require seat < @devices.size and @devices[seat].is_on(@now)
  claim @is_quiet_since(old self)

  if @fleet.radios[seat].suggestion() is none { return @join(seat, none) }

  @fleet.repost(seat)
  @posts_at[seat] = @now + repost_interval
}

fn Simulation.join(edit self, seat: Seat, named: CallNumber?) {
  require seat < @devices.size, @devices[seat].is_on(@now)

  @fleet.join(seat, named)
  @teams.push(seat)
  @histories[seat].record_progress(@now, @fleet.radios[seat], none)
  @posts_at[seat] = @now + repost_interval
}

// Nothing reorders the air in a steady run, so the messages that are due are at its front.
fn Simulation.land_in_order(edit self) {
  proved require @are_from_earlier_ticks(@landing_ticks.size)
  claim @is_quiet_since(old self)

  due = @landing_ticks.partition_point(tick => tick <= @now)
  for index in 0..due { @try_to_deliver(index) }

  @fleet.discard_first(due)
  @landing_ticks.remove_range(0, due)
}

fn Simulation.land_at_random(edit self, carried_over: Size) {
  proved require not @settings.steady and @are_from_earlier_ticks(carried_over)
  claim @is_quiet_since(old self)

  // Going backward, a discard can only move a message that has had its turn, or was sent this tick.
  for index in reverse 0..carried_over {
    if @rng.below(mean_delay) == 0 { @land(index) }
  }
}

fn Simulation.land(edit self, index: Size) {
  proved require not @settings.steady and @are_from_earlier_ticks(index + 1)
  claim @is_quiet_since(old self)

  @try_to_deliver(index)
  @fleet.discard(index)
}

fn Simulation.try_to_deliver(edit self, index: Size) {
  // No message lands in the tick in which it was sent.
  proved require @are_from_earlier_ticks(index + 1)
  claim @is_quiet_since(old self)

  if @happens(@settings.loss) {
    @traffic.lost += 1
  } else if not @can_reach(@fleet.air[index].from, @fleet.air[index].to) {
    @traffic.missed += 1
  } else {
    @deliver(index)
    if @happens(@settings.repeats) {
      @deliver(index)
      @traffic.repeated += 1
    }

    @traffic.heard += 1
  }
}

fn Simulation.can_reach(self, from: Seat, to: Seat) -> Bool {
  is_reconnected = @settings.reconnect is some(tick) and @now >= tick
  is_on_same_side = @devices[from].member.is_cut_off == @devices[to].member.is_cut_off
  @devices[to].is_on(@now)
    and @devices[from].place == @devices[to].place
    and (is_on_same_side or is_reconnected)
}

fn Simulation.happens(edit self, chance: Percent) -> Bool { @rng.below(100) < chance }

fn Simulation.deliver(edit self, index: Size) {
  // Nothing is heard by a radio that's off, or from another place.
  proved require index < @fleet.air.size
  proved require @devices[@fleet.air[index].to].is_on(@now)
  proved require @devices[@fleet.air[index].to].place == @devices[@fleet.air[index].from].place
  claim @is_quiet_since(old self)
  claim (old @fleet.air).is_prefix_of(@fleet.air)

  seat = @fleet.air[index].to
  earlier = @fleet.radios[seat].suggestion()
  @fleet.deliver(index)
  @histories[seat].record_progress(@now, @fleet.radios[seat], earlier)
  if @fleet.radios[seat].suggestion()?.attempt != earlier?.attempt {
    @posts_at[seat] = @now + repost_interval
  }
}
