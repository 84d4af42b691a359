// Why a team that reaches a majority gets a number. These functions drive a Fleet as a working
// channel would, and claim how that ends. The program doesn't call them. They start from any fleet
// at all, so no earlier clash, fault or restart can have led to a dead end.
//
// `in_range` says which seats the team can reach, including its own. While it talks to them, all
// other messages stay in the air.
import ./board { Seat }
import ./fleet { Fleet }
import ./radio { Radio, is_majority }
import ./safety { is_faithful }

// A team that has a majority and no rival settles on the number that it's suggesting.
pub fn settle_without_rival(edit fleet: Fleet, team: Seat, in_range: [Bool]) {
  proved require can_reach_majority(fleet.radios, team, in_range)
  proved require every peer, radio in fleet.radios {
    if in_range[peer] { not radio.board.has_rival(team, fleet.radios[team].number()) }
  }

  claim fleet.radios[team].settled_number() == (old fleet.radios)[team].suggestion()?.number
  claim terminates
  claim never panics except [radio.out_of_attempts]

  ask_around(edit fleet, team, in_range)
}

// Whatever its rivals suggest, a team that has a majority settles within four rounds.
pub fn settle(edit fleet: Fleet, team: Seat, in_range: [Bool]) {
  proved require can_reach_majority(fleet.radios, team, in_range)
  claim fleet.radios[team].settled_number() is not none
  claim terminates
  claim never panics except [radio.out_of_attempts]

  ask_around(edit fleet, team, in_range)  // This ends the attempt that may have stale witnesses.
  ask_around(edit fleet, team, in_range)  // Now the team knows all that those in range do.
  ask_around(edit fleet, team, in_range)  // So it has a number that none of them will dispute.
  ask_around(edit fleet, team, in_range)
}

spec fn can_reach_majority(radios: [Radio], team: Int, in_range: [Bool]) -> Bool {
  0 <= team < radios.size == in_range.size
    and radios[team].suggestion() is not none
    and in_range[team]
    and is_majority(in_range)
}

// One round: the team exchanges messages with each radio in range that hasn't answered its attempt.
fn ask_around(edit fleet: Fleet, team: Seat, in_range: [Bool]) {
  proved require can_reach_majority(fleet.radios, team, in_range)
  spec earlier = old fleet.radios
  claim is_round_so_far(in_range.size, earlier, fleet.radios, team, in_range)
  claim fleet.radios[team].is_settled() or fleet.radios[team].attempt() > earlier[team].attempt()

  for peer, is_in_range in in_range {
    invariant is_round_so_far(peer, earlier, fleet.radios, team, in_range)

    if is_in_range and fleet.radios[team].is_waiting() and not fleet.radios[team].witnesses[peer] {
      spec before = fleet.radios
      exchange(edit fleet, team, peer)
      proof reply_shows_attempt(before, fleet.radios, team, peer)
      proof exchange_catches_up(before, fleet.radios, team, peer)
      proof exchange_makes_no_rival(before, fleet.radios, team, peer, in_range)
    }
  }

  proof count_covers(fleet.radios[team].witnesses, in_range)
}

// What a round has done once it's been through the seats below `end`.
spec fn is_round_so_far(
  end: Int,
  earlier: [Radio],
  later: [Radio],
  team: Int,
  in_range: [Bool],
) -> Bool {
  if not (0 <= end <= earlier.size == later.size) { return false }
  if not can_reach_majority(later, team, in_range) { return false }

  was = earlier[team]
  now = later[team]
  was_unrivaled = is_unrivaled(earlier, team, in_range)
  if was_unrivaled and now.number() != was.number() { return false }
  if now.is_settled() { return true }
  if was.is_settled() or now.attempt() < was.attempt() { return false }

  is_same_attempt = now.attempt() == was.attempt()
  had_fresh_witnesses = is_caught_up_with_all(earlier, team, was.witnesses)
  (if is_same_attempt {
    every peer in 0..end {
      if in_range[peer] { now.witnesses[peer] }
    }
  } else {
    is_caught_up_with_all(later, team, now.witnesses)
  })
    and (if had_fresh_witnesses {
      is_caught_up_with_all(later, team, now.witnesses)
        and is_caught_up_with_all(later, team, in_range[..end])
    })
    and (if is_caught_up_with_all(earlier, team, in_range) {
      is_caught_up_with_all(later, team, in_range)
        and (is_same_attempt or is_unrivaled(later, team, in_range))
    })
    and (if was_unrivaled { is_same_attempt and is_unrivaled(later, team, in_range) })
}

proof fn count_covers(more: [Bool], fewer: [Bool]) {
  require more.size == fewer.size
  claim if every seat, is_in in fewer { more[seat] or not is_in } {
    more.count(is_in => is_in) >= fewer.count(is_in => is_in)
  }

  if more.size > 0 { count_covers(more[..more.size - 1], fewer[..fewer.size - 1]) }
}

// The team posts, one peer hears that, and the team hears the reply.
fn exchange(edit fleet: Fleet, team: Seat, peer: Seat) {
  proved require team < fleet.radios.size and peer < fleet.radios.size
  proved require fleet.radios[team].is_waiting() and not fleet.radios[team].witnesses[peer]
  claim is_exchange(old fleet.radios, fleet.radios, team, peer)

  first_post = fleet.air.size
  fleet.repost(team)
  offset = fleet.air[first_post..].find_where(post => post.to == peer and post.kind is :post)
    else panic("a waiting team posts to each radio that hasn't answered")
  fleet.deliver(first_post + offset)
  fleet.deliver(fleet.air.size - 1)
}

spec fn is_exchange(earlier: [Radio], later: [Radio], team: Int, peer: Int) -> Bool {
  0 <= team < earlier.size == later.size
    and 0 <= peer < earlier.size
    and peer != team
    and earlier[team].is_waiting()
    and are_faithful(earlier)
    and are_faithful(later)
    and later[peer].has_heard(earlier[peer], team, earlier[team].board)
    and later[team].has_heard(earlier[team], peer, later[peer].board)
    and every other in 0..earlier.size {
      other == team or other == peer or later[other] == earlier[other]
    }
}

spec fn are_faithful(radios: [Radio]) -> Bool {
  every seat, radio in radios {
    radio.seat == seat
      and radio.board.slots.size == radios.size
      and is_faithful(radio.board, radios)
  }
}

// The reply always shows the team's attempt, so it gains a witness or ends that attempt.
proof fn reply_shows_attempt(earlier: [Radio], later: [Radio], team: Int, peer: Int) {
  require is_exchange(earlier, later, team, peer)
  claim later[peer].board.attempt_of(team) == earlier[team].attempt()
  claim later[peer].board.number_of(team) == earlier[team].number()
}

// The team knows of no rival, and no radio in range has news of one.
spec fn is_unrivaled(radios: [Radio], team: Int, in_range: [Bool]) -> Bool {
  0 <= team < radios.size == in_range.size
    and not radios[team].board.has_rival(team, radios[team].number())
    and every peer, radio in radios {
      every seat in 0..radios.size {
        if in_range[peer] and seat != team and radio.board.has_news(radios[team].board, seat) {
          radio.board.number_of(seat) != radios[team].number()
        }
      }
    }
}

// The peer may pick a new number on hearing the post, but by then it knows the team's.
proof fn exchange_makes_no_rival(
  earlier: [Radio],
  later: [Radio],
  team: Int,
  peer: Int,
  in_range: [Bool],
) {
  require is_exchange(earlier, later, team, peer), in_range.size == earlier.size, in_range[peer]
  claim if is_unrivaled(earlier, team, in_range) {
    is_unrivaled(later, team, in_range)
      and later[team].attempt() == earlier[team].attempt()
      and later[team].number() == earlier[team].number()
  }

  reply_shows_attempt(earlier, later, team, peer)
}

// The peer has no news for the team.
spec fn is_caught_up(radios: [Radio], team: Int, peer: Int) -> Bool {
  0 <= team < radios.size and 0 <= peer < radios.size and every seat in 0..radios.size {
    seat == team or not radios[peer].board.has_news(radios[team].board, seat)
  }
}

spec fn is_caught_up_with_all(radios: [Radio], team: Int, peers: [Bool]) -> Bool {
  every peer, is_in in peers {
    if is_in { is_caught_up(radios, team, peer) }
  }
}

proof fn exchange_catches_up(earlier: [Radio], later: [Radio], team: Int, peer: Int) {
  require is_exchange(earlier, later, team, peer)
  claim is_caught_up(later, team, peer) and is_caught_up(later, team, team)
  claim every other in 0..earlier.size {
    if is_caught_up(earlier, team, other) { is_caught_up(later, team, other) }
  }
}
