// What the simulator knows of a radio from the outside: whose it is, where it is and if it's on.
import ./board { CallNumber }
import ./roster { Member }

pub type Tick = Int

pub data Device {
  member: Member,
  arrives_at: Tick = 0,
  place: Text = "base",
  off_until: Tick = 0,
  reposts_at: Tick = 0,
  named_number: CallNumber? = none,  // the number that its team asked for
}

pub fn Device.is_on(self, now: Tick) -> Bool {
  @member.role is not :absent and now >= @arrives_at and now >= @off_until
}
