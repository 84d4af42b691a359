// Why the fleet's rules hold. These are facts about all the radios and messages together, and
// lemmas that each step preserves them. None of this runs.
import ./board { Board }
import ./radio { Message, Radio }

pub spec fn is_well_formed(radios: [Radio], air: [Message]) -> Bool {
  (every seat, radio in radios { radio.seat == seat and radio.board.slots.size == radios.size })
    and every message in air {
      message.from < radios.size
        and message.to < radios.size
        and message.board.slots.size == radios.size
    }
}

// The radio at `seat` takes a step, perhaps on hearing a message that's in the air.
pub spec fn is_step(
  earlier: [Radio],
  later: [Radio],
  air: [Message],
  seat: Int,
  heard: Message?,
) -> Bool {
  0 <= seat < earlier.size
    and later.size == earlier.size
    and later[seat].is_step_from(earlier[seat], heard)
    and (every other in 0..earlier.size { other == seat or later[other] == earlier[other] })
    and if heard is some(message) { air.has(message) } else { true }
}

// A board may be out of date, but what it shows of a team's current attempt is right.
spec fn is_faithful(board: Board, radios: [Radio]) -> Bool {
  every seat in 0..radios.size {
    board.attempt_of(seat) < radios[seat].attempt()
      or (board.attempt_of(seat) == radios[seat].attempt()
        and board.number_of(seat) == radios[seat].number())
  }
}

pub spec fn are_boards_faithful(radios: [Radio], air: [Message]) -> Bool {
  (every radio in radios { is_faithful(radio.board, radios) })
    and every message in air { is_faithful(message.board.value, radios) }
}

pub proof fn step_keeps_boards_faithful(
  earlier: [Radio],
  later: [Radio],
  air: [Message],
  seat: Int,
  heard: Message?,
) {
  require is_well_formed(earlier, air), is_step(earlier, later, air, seat, heard)
  require are_boards_faithful(earlier, air)
  claim is_well_formed(later, air)
  claim are_boards_faithful(later, air)
}

spec fn count_of_teams(radios: [Radio]) -> Int { radios.count(radio => radio.attempt() > 0) }

pub spec fn are_numbers_small(radios: [Radio]) -> Bool {
  every radio in radios {
    radio.attempt() == 0 or radio.number() < 2 * count_of_teams(radios)
  }
}

pub proof fn step_keeps_numbers_small(
  earlier: [Radio],
  later: [Radio],
  air: [Message],
  seat: Int,
  heard: Message?,
) {
  require is_well_formed(earlier, air), is_step(earlier, later, air, seat, heard)
  require are_boards_faithful(earlier, air), are_numbers_small(earlier)
  claim are_numbers_small(later)

  step_keeps_boards_faithful(earlier, later, air, seat, heard)
  prove later == earlier.with_item_at(seat, later[seat])
  prove count_of_teams(later) >= count_of_teams(earlier)
  if later[seat].attempt() > 0 { board_shows_only_teams(later, seat, later.size) }
}

proof fn board_shows_only_teams(radios: [Radio], owner: Int, end: Int) {
  require 0 <= owner < radios.size, 0 <= end <= radios.size
  require is_faithful(radios[owner].board, radios), radios[owner].attempt() > 0
  claim range_list(0, end).count(seat => seat != owner and radios[owner].board.attempt_of(seat) > 0)
      + Int(owner < end)
    <= count_of_teams(radios[..end])

  if end > 0 { board_shows_only_teams(radios, owner, end - 1) }
}
