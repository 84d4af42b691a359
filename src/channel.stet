// Decides when each message in the air lands, and whether it's heard, lost or out of reach.
//
// Each tick starts with `begin_tick`, which marks the messages at the front of the air as `due`.
// `land_due` later lands only those, so nothing that's sent in between can land in that tick.
import random
import ./board { Suggestion }
import ./device { Device, Tick }
import ./fleet { Fleet }
import ./radio { Message, Radio }
import ./settings { Percent, Settings }

// A message has one chance in this many of landing on each tick, so messages overtake each other.
// In a steady run, it takes exactly this many ticks.
pub const mean_delay = 3

// What became of the messages that landed. Those that are `missed` were for a radio that was off or
// out of range.
pub data Traffic { heard: Int = 0, repeated: Int = 0, lost: Int = 0, missed: Int = 0 }

pub type Channel {
  pub readonly traffic: Traffic = Traffic {},

  // This many messages, from the front of the air, may land in this tick.
  pub readonly due: Size = 0,

  // In a steady run, these are the ticks in which the messages behind those were sent. Any that are
  // sent in this tick are added when the next one begins.
  pub readonly sent_at: List<Tick> = [],

  // Only the proof uses this. It's the air as it was when this tick began.
  pub readonly air_at_start: ProofOnly<List<Message>> = proof_only([]),
  settings: Settings,
  rng: random.Rng,
}
  claim @settings.steady or @sent_at.is_empty()

pub fn Channel.new(settings: Settings, take rng: random.Rng) -> Channel {
  Channel { settings, rng }
}

// The first `count` messages in the air have been there, in those positions, since the tick began.
pub spec fn Channel.are_from_earlier_ticks(self, air: [Message], count: Int) -> Bool {
  count <= @air_at_start.size
    and count <= air.size
    and every index in 0..count { air[index] == @air_at_start[index] }
}

// Radios that are off have neither changed nor sent anything.
pub spec fn is_quiet_since(fleet: Fleet, earlier: Fleet, devices: [Device], now: Int) -> Bool {
  fleet.radios.size == earlier.radios.size == devices.size
    and (every seat, device in devices {
      device.is_on(now) or fleet.radios[seat] == earlier.radios[seat]
    })
    and every message in fleet.air { devices[message.from].is_on(now) or earlier.air.has(message) }
}

pub fn Channel.begin_tick(edit self, air: [Message], now: Tick) {
  proved require @sent_at.size <= air.size
  claim @air_at_start == air and @due + @sent_at.size <= air.size

  @air_at_start = proof_only(air)
  if @settings.steady {
    // Nothing reorders the air in a steady run, so the oldest messages are at its front.
    @sent_at.grow_to(air.size, now - 1)
    @due = @sent_at.partition_point(tick => tick + mean_delay <= now)
    @sent_at.remove_range(0, @due)
  } else {
    @due = air.size
  }
}

// Whenever a message changes a radio's suggestion, `on_progress` gets that radio and the suggestion
// that it had.
pub fn Channel.land_due(
  edit self,
  edit fleet: Fleet,
  devices: [Device],
  now: Tick,
  on_progress: fn(Radio, Suggestion?),
) {
  proved require devices.size == fleet.radios.size and @are_from_earlier_ticks(fleet.air, @due)
  claim is_quiet_since(fleet, old fleet, devices, now)
  claim fleet.air.size >= (old fleet.air).size - @due

  if @settings.steady {
    for index in 0..@due { @land(edit fleet, index, devices, now, on_progress) }
    fleet.discard_first(@due)
  } else {
    // Going backward, a discard can only move a message that has had its turn, or isn't due.
    for index in reverse 0..@due {
      if @rng.below(mean_delay) == 0 {
        @land(edit fleet, index, devices, now, on_progress)
        fleet.discard(index)
      }
    }
  }
}

// This leaves the message in the air, for the caller to discard. It's inline because a call for
// each message makes a long wait some 10% slower.
inline fn Channel.land(
  edit self,
  edit fleet: Fleet,
  index: Size,
  devices: [Device],
  now: Tick,
  on_progress: fn(Radio, Suggestion?),
) {
  // No message lands in the tick in which it was sent.
  proved require @are_from_earlier_ticks(fleet.air, index + 1)
  proved require devices.size == fleet.radios.size
  claim is_quiet_since(fleet, old fleet, devices, now)
  claim (old fleet.air).is_prefix_of(fleet.air)

  if @happens(@settings.loss) {
    @traffic.lost += 1
  } else if not @can_reach(devices[fleet.air[index].from], devices[fleet.air[index].to], now) {
    @traffic.missed += 1
  } else {
    deliver(edit fleet, index, devices, now, on_progress)
    if @happens(@settings.repeats) {
      deliver(edit fleet, index, devices, now, on_progress)
      @traffic.repeated += 1
    }

    @traffic.heard += 1
  }
}

pub fn Channel.can_reach(self, from: Device, to: Device, now: Tick) -> Bool {
  is_reconnected = @settings.reconnect is some(tick) and now >= tick
  is_on_same_side = from.member.is_cut_off == to.member.is_cut_off
  to.is_on(now) and from.place == to.place and (is_on_same_side or is_reconnected)
}

fn Channel.happens(edit self, chance: Percent) -> Bool { @rng.below(100) < chance }

// Only the claims read `devices` and `now`.
fn deliver(
  edit fleet: Fleet,
  index: Size,
  devices: [Device],
  now: Tick,
  on_progress: fn(Radio, Suggestion?),
) {
  // Nothing is heard by a radio that's off, or from another place.
  proved require devices.size == fleet.radios.size and index < fleet.air.size
  proved require devices[fleet.air[index].to].is_on(now)
  proved require devices[fleet.air[index].to].place == devices[fleet.air[index].from].place
  claim is_quiet_since(fleet, old fleet, devices, now)
  claim (old fleet.air).is_prefix_of(fleet.air)

  seat = fleet.air[index].to
  earlier = fleet.radios[seat].suggestion()
  fleet.deliver(index)
  if fleet.radios[seat].suggestion() != earlier { on_progress(fleet.radios[seat], earlier) }
}
