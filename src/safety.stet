// Why the fleet's rules hold. These are facts about all the radios and messages together, and
// lemmas that each step preserves them. None of this runs.
import ./board { Board }
import ./radio { Message, Radio, is_majority }

spec fn is_well_formed(radios: [Radio], air: [Message]) -> Bool {
  (every seat, radio in radios { radio.seat == seat and radio.board.slots.size == radios.size })
    and every message in air {
      message.from < radios.size
        and message.to < radios.size
        and message.board.slots.size == radios.size
    }
}

// The radio at `seat` takes a step, perhaps on hearing a message that's in the air.
pub spec fn is_step(
  earlier: [Radio],
  later: [Radio],
  air: [Message],
  seat: Int,
  heard: Message?,
) -> Bool {
  0 <= seat < earlier.size
    and later.size == earlier.size
    and later[seat].is_step_from(earlier[seat], heard)
    and (every other in 0..earlier.size { other == seat or later[other] == earlier[other] })
    and if heard is some(message) { air.has(message) } else { true }
}

// A board may be out of date, but what it shows of a team's current attempt is right.
pub spec fn is_faithful(board: Board, radios: [Radio]) -> Bool {
  every seat in 0..radios.size {
    board.attempt_of(seat) < radios[seat].attempt()
      or (board.attempt_of(seat) == radios[seat].attempt()
        and board.number_of(seat) == radios[seat].number())
  }
}

spec fn are_boards_faithful(radios: [Radio], air: [Message]) -> Bool {
  (every radio in radios { is_faithful(radio.board, radios) })
    and every message in air { is_faithful(message.board.value, radios) }
}

proof fn step_keeps_boards_faithful(
  earlier: [Radio],
  later: [Radio],
  air: [Message],
  seat: Int,
  heard: Message?,
) {
  require is_well_formed(earlier, air), is_step(earlier, later, air, seat, heard)
  require are_boards_faithful(earlier, air)
  claim is_well_formed(later, air)
  claim are_boards_faithful(later, air)
}

spec fn count_of_teams(radios: [Radio]) -> Int { radios.count(radio => radio.attempt() > 0) }

spec fn are_numbers_small(radios: [Radio]) -> Bool {
  every radio in radios {
    radio.attempt() == 0 or radio.number() < 2 * count_of_teams(radios)
  }
}

proof fn step_keeps_numbers_small(
  earlier: [Radio],
  later: [Radio],
  air: [Message],
  seat: Int,
  heard: Message?,
) {
  require is_well_formed(earlier, air), is_step(earlier, later, air, seat, heard)
  require are_boards_faithful(earlier, air), are_numbers_small(earlier)
  claim are_numbers_small(later)

  prove later == earlier.with_item_at(seat, later[seat])

  if later[seat].attempt() > 0 { board_shows_only_teams(later, seat, later.size) }
}

proof fn board_shows_only_teams(radios: [Radio], owner: Int, end: Int) {
  require 0 <= owner < radios.size, 0 <= end <= radios.size
  require is_faithful(radios[owner].board, radios), radios[owner].attempt() > 0
  claim range_list(0, end).count(seat => seat != owner and radios[owner].board.attempt_of(seat) > 0)
      + Int(owner < end)
    <= count_of_teams(radios[..end])

  if end > 0 { board_shows_only_teams(radios, owner, end - 1) }
}

// Why no two teams settle on one number: their majorities share a witness. That radio's board only
// grows, so the later of its two answers showed both suggestions, and whoever got it saw the clash.
//
// Below, `witnesses[team]` is that radio's list of witnesses. Once the team settles, it stays as it
// was then, even if a restart makes the radio forget it.
pub spec fn witnesses_after(witnesses: [List<Bool>], earlier: Radio, later: Radio) -> [List<Bool>] {
  if earlier.is_settled() {
    witnesses
  } else {
    witnesses.with_item_at(earlier.seat, later.witnesses)
  }
}

spec fn is_behind(board: Board, other: Board) -> Bool {
  every seat in 0..board.slots.size { board.attempt_of(seat) <= other.attempt_of(seat) }
}

// The boards that a radio has sent form a chain, which ends at the one that it has now.
spec fn are_messages_ordered(radios: [Radio], air: [Message]) -> Bool {
  every message in air {
    is_behind(message.board.value, radios[message.from].board) and every other in air {
      other.from != message.from
        or is_behind(message.board.value, other.board.value)
        or is_behind(other.board.value, message.board.value)
    }
  }
}

spec fn shows(board: Board, team: Radio) -> Bool { board.attempt_of(team.seat) == team.attempt() }

spec fn are_rivals(team: Radio, other: Radio) -> Bool {
  team.seat != other.seat and team.attempt() > 0 and team.number() == other.number()
}

spec fn has_noticed(team: Radio, rival: Radio) -> Bool {
  not team.is_settled() and shows(team.board, rival)
}

// A settled team had a majority of witnesses, and each witness still shows the team's suggestion.
pub spec fn are_witnesses_true(radios: [Radio], witnesses: [List<Bool>]) -> Bool {
  witnesses.size == radios.size and every seat, team in radios {
    witnesses[seat].size == radios.size
      and (if team.is_settled() {
        is_majority(witnesses[seat])
      } else {
        witnesses[seat] == team.witnesses
      })
      and every witness in 0..radios.size {
        if witnesses[seat][witness] { shows(radios[witness].board, team) }
      }
  }
}

// If a team's witness has sent a board that shows a rival but not the team, it sent that before it
// answered the team. So the team has noticed that rival.
spec fn are_rivals_warned(radios: [Radio], air: [Message], witnesses: [List<Bool>]) -> Bool {
  every seat, team in radios {
    every rival in radios {
      every message in air {
        if are_rivals(team, rival)
            and witnesses[seat][message.from]
            and shows(message.board.value, rival) {
          shows(message.board.value, team) or has_noticed(team, rival)
        }
      }
    }
  }
}

// If two rivals share a witness, one of them has noticed the other.
pub spec fn are_clashes_noticed(radios: [Radio], witnesses: [List<Bool>]) -> Bool {
  every seat, team in radios {
    every rival_seat, rival in radios {
      every witness in 0..radios.size {
        if are_rivals(team, rival) and witnesses[seat][witness] and witnesses[rival_seat][witness] {
          has_noticed(team, rival) or has_noticed(rival, team)
        }
      }
    }
  }
}

pub spec fn is_safe(radios: [Radio], air: [Message], witnesses: [List<Bool>]) -> Bool {
  is_well_formed(radios, air)
    and are_boards_faithful(radios, air)
    and are_numbers_small(radios)
    and are_messages_ordered(radios, air)
    and are_witnesses_true(radios, witnesses)
    and are_rivals_warned(radios, air, witnesses)
    and are_clashes_noticed(radios, witnesses)
}

pub proof fn step_is_safe(
  earlier: [Radio],
  later: [Radio],
  air: [Message],
  witnesses: [List<Bool>],
  seat: Int,
  heard: Message?,
) {
  require is_safe(earlier, air, witnesses), is_step(earlier, later, air, seat, heard)
  claim is_safe(later, air, witnesses_after(witnesses, earlier[seat], later[seat]))

  step_keeps_boards_faithful(earlier, later, air, seat, heard)
  step_keeps_numbers_small(earlier, later, air, seat, heard)
  spec next = witnesses_after(witnesses, earlier[seat], later[seat])
  prove is_behind(earlier[seat].board, later[seat].board)
  prove are_messages_ordered(later, air)
  prove are_witnesses_true(later, next)
  prove are_rivals_warned(later, air, next)
  prove are_clashes_noticed(later, next)
}

pub proof fn sending_is_safe(
  radios: [Radio],
  air: [Message],
  witnesses: [List<Bool>],
  seat: Int,
  sent: [Message],
) {
  require is_safe(radios, air, witnesses), 0 <= seat < radios.size, radios[seat].may_send(sent)
  claim is_safe(radios, air + sent, witnesses)
}

pub spec fn are_settled_teams_apart(radios: [Radio]) -> Bool {
  every team in radios {
    every other in radios {
      not (team.is_settled() and other.is_settled() and are_rivals(team, other))
    }
  }
}

pub proof fn settled_teams_differ(radios: [Radio], witnesses: [List<Bool>]) {
  require are_witnesses_true(radios, witnesses), are_clashes_noticed(radios, witnesses)
  claim are_settled_teams_apart(radios)

  // Two majorities share a witness, so one of two settled rivals would have noticed the other.
  prove every a in 0..radios.size {
    every b in 0..radios.size {
      not (radios[a].is_settled() and radios[b].is_settled() and are_rivals(radios[a], radios[b]))
    }
  }
}

pub spec fn is_saved_by_majority(disks: [Board], seat: Int, number: Int) -> Bool {
  2 * disks.count(disk => disk.number_of(seat) == number) > disks.size
}

pub proof fn majorities_have_saved(
  radios: [Radio],
  air: [Message],
  witnesses: [List<Bool>],
  disks: [Board],
) {
  require is_safe(radios, air, witnesses)
  require disks.size == radios.size, every seat, radio in radios { disks[seat] == radio.board }
  claim every seat, team in radios {
    if team.is_settled() { is_saved_by_majority(disks, seat, team.number()) }
  } by {
    witnesses_have_saved(witnesses[seat], disks, seat, team.number())
  }
}

proof fn witnesses_have_saved(witnesses: [Bool], disks: [Board], seat: Int, number: Int) {
  require witnesses.size == disks.size
  require every witness, disk in disks {
    if witnesses[witness] { disk.number_of(seat) == number }
  }

  claim witnesses.count(is_in => is_in) <= disks.count(disk => disk.number_of(seat) == number)

  if disks.size > 0 {
    witnesses_have_saved(witnesses[..disks.size - 1], disks[..disks.size - 1], seat, number)
  }
}
