// Makes up the roster for a simulation.
import random
import ./settings { Settings }

pub type Role = team | standby | absent

// A member that's made up has its identifier for a name.
pub data Member { id: u64, name: Text, role: Role, is_cut_off: Bool = false }

// The members have different identifiers and are sorted by them, so a member's index is its seat.
pub fn draw(settings: Settings, edit rng: random.Rng) -> List<Member> {
  claim result.size == settings.teams + settings.standby + settings.absent

  var roles = List.filled(settings.teams, Role.team)
  roles.grow_by(settings.standby, :standby)
  roles.grow_by(settings.absent, :absent)
  rng.shuffle(edit roles)

  var ids = Set<u64>()
  while ids.size < roles.size { ids.add(rng.next()) }
  sorted_ids = ids.keys().sorted()

  var members = List.filled_by(roles.size, seat => {
    Member { id: sorted_ids[seat], name: id_text(sorted_ids[seat]), role: roles[seat] }
  })

  var team_seats = List<Size>()
  for seat, role in roles {
    if role is :team { team_seats.push(seat) }
  }

  for seat in rng.sample(team_seats, settings.cut_off) { members[seat].is_cut_off = true }
  members
}

pub fn id_text(id: u64) -> Text {
  digits = id.hex(16).upper_ascii()
  "{digits[..4]}-{digits[4..8]}-{digits[8..12]}-{digits[12..]}"
}

expect id_text(0x00ab_1234_5678_9def) == "00AB-1234-5678-9DEF"

test "a roster has the roles that were asked for, in order of identifier" (seed: Int) {
  var rng = random.new(seed)
  members = draw(Settings { teams: 4, standby: 3, absent: 2, cut_off: 3 }, edit rng)
  expect Role.all.map(role => members.count(member => member.role == role)) == [4, 3, 2]
  expect members.filter(member => member.is_cut_off).map(member => member.role) == [:team; 3]
  for seat in 1..members.size { expect members[seat - 1].id < members[seat].id }
}
