// Drives a fleet through time. In each tick it follows the plan, lets the channel land messages,
// and has the teams that are due post. It can change the radios only through Fleet's methods.
import random
import ./board { CallNumber, Seat, Suggestion }
import ./channel { Channel }
import ./cover { Gaps, has_cover, is_covered }
import ./device { Device, Tick }
import ./fleet { Fleet }
import ./history { History }
import ./plan { Action, Plan }
import ./radio { Radio }
import ./settings { Settings }

// A waiting team posts again after this many ticks, which is two round trips on average.
const repost_interval = 4 * channel.mean_delay

pub type Simulation {
  pub readonly plan: Plan,
  pub readonly fleet: Fleet,
  pub readonly channel: Channel,
  pub readonly devices: List<Device>,     // by seat
  pub readonly histories: List<History>,  // by seat
  pub readonly teams: List<Seat> = [],    // in the order that they asked
  pub readonly gaps: Gaps?,               // These are kept only for a day.
  pub readonly now: Tick = 0,
  steps_taken: Size = 0,
  posts_at: List<Tick?>,  // by seat, when a team is next due to post, or none if it isn't one yet
}
  // No run is larger than this, since its memory grows with the cube of the count of teams. Plan
  // claims the limit on restarts.
  claim @devices.size == @fleet.radios.size <= 500

  // The channel times only messages that are in the air.
  claim @channel.sent_at.size <= @fleet.air.size

// Runs until all that's planned has happened and no team that's on is waiting, or else patience
// runs out. Without a day, the roster and the plan are drawn from the seed.
pub fn run(settings: Settings, take day: Plan? = none) -> Simulation {
  var simulation = Simulation(settings, day)
  last_planned = max(simulation.plan.last_tick(), settings.reconnect else 0)
  loop {
    simulation.run_tick()
    if simulation.now >= last_planned and not simulation.has_waiting_team_on() { break }
    if simulation.now >= last_planned + settings.patience { break }
    simulation.now += 1
  }

  simulation
}

fn Simulation.new(settings: Settings, take day: Plan? = none) -> Simulation {
  var rng = random.new(settings.seed)
  gaps = day.map(_ => Gaps())
  plan = take day else Plan.draw(settings, edit rng)
  size = plan.members.size
  Simulation {
    fleet: Fleet(size),
    channel: Channel(settings, rng),
    devices: plan.members.map(member => Device { member }),
    histories: List.filled(size, History()),
    posts_at: List.filled(size, none),
    gaps,
    plan,
  }
}

pub fn Simulation.has_waiting_team(self) -> Bool { @fleet.radios.any(radio => radio.is_waiting()) }

fn Simulation.has_waiting_team_on(self) -> Bool {
  @fleet.radios.any(radio => radio.is_waiting() and @devices[radio.seat].is_on(@now))
}

fn Simulation.run_tick(edit self) {
  // A day's gaps gain this tick exactly if no place has a majority on, and otherwise don't change.
  claim if old @gaps is some(earlier) {
    @gaps is some(later) and every tick: Int {
      later.has(tick) == (earlier.has(tick) or (tick == @now and not is_covered(@devices, @now)))
    }
  }

  // What the channel may land is fixed before anything can be sent in this tick.
  claim @channel.air_at_start == old @fleet.air

  @channel.begin_tick(@fleet.air, @now)
  @follow_plan()
  @exchange_messages()
  if edit @gaps is some(gaps) and not has_cover(@devices, @now) { gaps.add(@now) }
}

fn Simulation.follow_plan(edit self) {
  claim (old @fleet.air).is_prefix_of(@fleet.air)

  while @plan.steps.get(@steps_taken) is some(next) and next.tick == @now {
    @act(next.seat, next.action)
    @steps_taken += 1
  }
}

fn Simulation.act(edit self, seat: Seat, action: Action) {
  match action {
    :on => {
      @devices[seat].on_from = @now
      @histories[seat].record(@now, :switched_on)
    }
    :off => {
      @switch_off(seat, none)
      @histories[seat].record(@now, :switched_off)
    }
    :asks(named) => {
      @devices[seat].named_number = named
      if named is some(number) { @histories[seat].record(@now, :asked_for(number)) }
      @join(seat, named)
    }
    :moves(place) => {
      @devices[seat].place = place
      @histories[seat].record(@now, :moved(place))
    }
    :arrives => {
      @devices[seat].on_from = @now
      if @devices[seat].member.role is :team { @posts_at[seat] = @now }
    }
    :restarts(downtime) => {
      // The radio may be off for longer already, from an earlier restart.
      on_from = @devices[seat].on_from else panic("a radio restarts only after it has arrived")
      back_at = max(on_from, @now + downtime)
      @switch_off(seat, back_at)
      if @fleet.radios[seat].suggestion() is some(kept) {
        @histories[seat].record(@now, :restarted(back_at - @now, kept))
      }
    }
  }
}

// The radio loses its memory, so a team is due to post again as soon as it's back on.
fn Simulation.switch_off(edit self, seat: Seat, until: Tick?) {
  @fleet.restart(seat)
  @devices[seat].on_from = until
  if @posts_at[seat] is not none { @posts_at[seat] = @now }
}

// No radio has switched or moved, and those that are off have neither changed nor sent anything.
spec fn Simulation.is_quiet_since(self, earlier: Simulation) -> Bool {
  @now == earlier.now
    and @devices == earlier.devices
    and channel.is_quiet_since(@fleet, earlier.fleet, @devices, @now)
}

fn Simulation.exchange_messages(edit self) {
  proved require @channel.are_from_earlier_ticks(@fleet.air, @channel.due)
  proved require @channel.due + @channel.sent_at.size <= @fleet.air.size
  claim @is_quiet_since(old self)

  @channel.land_due(edit @fleet, @devices, @now, (radio, earlier) => {
    note_progress(radio, earlier, @now, edit @histories[radio.seat], edit @posts_at[radio.seat])
  })

  for seat in 0..@posts_at.size {
    if @posts_at[seat] is some(tick) and tick <= @now and @devices[seat].is_on(@now) { @post(seat) }
  }
}

// A team that has just arrived posts by asking. One that has settled has nothing to send.
fn Simulation.post(edit self, seat: Seat) {
  proved require seat < @devices.size and @devices[seat].is_on(@now)
  claim @is_quiet_since(old self)

  if @fleet.radios[seat].suggestion() is none { return @join(seat, none) }

  @fleet.repost(seat)
  @posts_at[seat] = @now + repost_interval
}

fn Simulation.join(edit self, seat: Seat, named: CallNumber?) {
  require seat < @devices.size, @devices[seat].is_on(@now)

  @fleet.join(seat, named)
  @teams.push(seat)
  note_progress(@fleet.radios[seat], none, @now, edit @histories[seat], edit @posts_at[seat])
}

// A radio posts each new attempt by itself, so the wait to post again starts over.
fn note_progress(
  radio: Radio,
  earlier: Suggestion?,
  now: Tick,
  edit history: History,
  edit posts_at: Tick?,
) {
  history.record_progress(now, radio, earlier)
  if radio.suggestion()?.attempt != earlier?.attempt { posts_at = now + repost_interval }
}
