// Finds the gaps in cover, which are the ticks when no place has a majority switched on.
import ./device { Device, Tick }
import ./radio { majority_of }

// Both of these ticks are in the gap.
pub data Gap { first: Tick, last: Tick }

pub type Gaps { pub readonly list: List<Gap> = [] }
  // Each gap is listed whole, and in order, so there's a tick of cover between any two.
  claim every gap in @list { gap.first <= gap.last }
  claim every at, gap in @list {
    every later in @list[at + 1..] { gap.last + 1 < later.first }
  }

pub fn Gaps.new() -> Gaps { Gaps {} }

pub spec fn Gaps.has(self, tick: Int) -> Bool {
  any gap in @list { gap.first <= tick <= gap.last }
}

pub fn Gaps.add(edit self, now: Tick) {
  require if @list.last() is some(latest) { latest.last < now }
  claim every tick: Int { @has(tick) == (tick == now or (old self).has(tick)) }

  if @list.last() is some(latest) and latest.last + 1 == now {
    @list[@list.size - 1].last = now
  } else {
    @list.push(Gap { first: now, last: now })
  }
}

pub spec fn is_covered(devices: [Device], now: Int) -> Bool {
  any place: Text { 2 * headcount(devices, now, place) > devices.size }
}

spec fn headcount(devices: [Device], now: Int, place: Str) -> Int {
  devices.count(device => device.is_on(now) and device.place == place)
}

// This runs on every tick, so it doesn't count each place. By the Boyer-Moore majority vote, radios
// at different places cancel in pairs, and only the place that's left can have a majority.
pub fn has_cover(devices: [Device], now: Tick) -> Bool {
  claim result == is_covered(devices, now)

  var leader: Str = "", lead = 0
  for at, device in devices {
    invariant lead >= 0 and every place: Text {
      2 * headcount(devices[..at], now, place) <= at + if place == leader { lead } else { -lead }
    }

    if not device.is_on(now) { continue }

    if lead == 0 { leader = device.place }
    lead += if device.place == leader { 1 } else { -1 }
  }

  devices.count(device => device.is_on(now) and device.place == leader) >= majority_of(devices.size)
}
