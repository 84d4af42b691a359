// What the simulator knows of a radio from the outside: whose it is, where it is and if it's on.
import ./board { CallNumber }
import ./roster { Member }

pub type Tick = Int

pub data Device {
  member: Member,
  place: Text = "base",
  on_from: Tick? = none,  // It's off until then, or if this is none, until it's switched on.
  named_number: CallNumber? = none,  // the number that its team asked for
}

pub fn Device.is_on(self, now: Tick) -> Bool { @on_from is some(tick) and now >= tick }
