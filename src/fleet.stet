// All the radios on a roster, their disks, and the messages in the air between them. The caller
// chooses what happens next, so any message can be late, out of order, repeated or lost.
import ./board { Board, CallNumber, Seat }
import ./radio { Actions, Message, Radio }
import ./safety

pub type Fleet {
  pub readonly radios: List<Radio>,
  pub readonly air: List<Message> = [],
  disks: List<Board>,

  // Only the proof uses this. It follows each radio's own witnesses until that team settles, and
  // then keeps them, even through a restart. See safety.witnesses_after.
  lasting_witnesses: ProofOnly<List<List<Bool>>>,
}
  claim safety.is_safe(@radios, @air, @lasting_witnesses)
  claim @disks.size == @radios.size and every seat, radio in @radios { @disks[seat] == radio.board }

  // No two teams have settled on the same number.
  claim every seat, radio in @radios {
    every other_seat, other in @radios {
      if seat != other_seat and radio.settled_number() is some(number) {
        other.settled_number() != number
      }
    }
  }

  // Every number, even one that's only suggested, is below twice the count of teams so far.
  claim every radio in @radios {
    if radio.suggestion() is some(own) {
      own.number < 2 * @radios.count(each => each.suggestion() is not none)
    }
  }

  // A team hasn't settled unless its number has reached the disks of a majority of the roster.
  claim every seat, radio in @radios {
    if radio.settled_number() is some(number) {
      2 * @disks.count(disk => disk.number_of(seat) == number) > @radios.size
    }
  }

  // A team waits only while it's short of a majority.
  claim every radio in @radios {
    if radio.is_waiting() { 2 * radio.witness_count() <= @radios.size }
  }

  // A team that has settled keeps its number.
  claim every method {
    @radios.size == (old @radios).size and every seat, earlier in old @radios {
      if earlier.settled_number() is some(number) { @radios[seat].settled_number() == number }
    }
  }

pub fn Fleet.new(roster_size: Size) -> Fleet {
  claim result.radios.size == roster_size and result.air.is_empty()
  claim every radio in result.radios { radio.suggestion() is none }

  blank = Board.blank(roster_size)
  radios = List.filled_by(roster_size, seat => Radio(seat, blank))
  spec witnesses = radios.map(radio => radio.witnesses)
  Fleet { radios, disks: List.filled(roster_size, blank), lasting_witnesses: proof_only(witnesses) }
}

// The count of teams that have taken part.
pub fn Fleet.team_count(self) -> Size { @radios.count(radio => radio.suggestion() is not none) }

pub fn Fleet.join(edit self, seat: Seat, named: CallNumber? = none) {
  require seat < @radios.size
  claim terminates
  claim never panics
  claim @radios[seat].suggestion() is not none
  claim @radios == (old @radios).with_item_at(seat, @radios[seat])
  claim (old @air).is_prefix_of(@air)
    and every sent in @air[(old @air).size..] { sent.from == seat }

  // A team that asks again keeps its suggestion, and the answers that it has gathered.
  claim if (old @radios)[seat].suggestion() is not none { @radios == old @radios }

  // A team first suggests the number that it named if that's available on its board, and otherwise
  // picks by its rank. Either way, it has only its own answer so far.
  claim if (old @radios)[seat].suggestion() is none and @radios.size > 1 {
    @radios[seat].is_starting_attempt(1, named)
  }

  // Asking changes nothing that a radio has heard of the others.
  claim every other, slot in @radios[seat].board.slots {
    other == seat or slot == (old @radios)[seat].board.slots[other]
  }

  // Whatever a team names, it doesn't start on a number that it has heard another team has.
  claim if (old @radios)[seat].suggestion() is none {
    not (old @radios)[seat].board.has_rival(seat, @radios[seat].number())
  }

  actions = @radios[seat].join(named)
  carry_out(actions, edit @disks[seat], edit @air)
  @lasting_witnesses = proof_only((old self).prove_step(@radios, @air, @disks, seat, none))
}

pub fn Fleet.repost(edit self, seat: Seat) {
  require seat < @radios.size
  claim terminates
  claim never panics
  claim @radios == old @radios and @air == old @air + @radios[seat].posts()

  posts = @radios[seat].posts()
  @air.append(posts)
}

// The message stays in the air at the same index, and can be delivered again until it's discarded.
pub fn Fleet.deliver(edit self, index: Size) {
  require index < @air.size
  claim terminates
  claim never panics except [radio.out_of_attempts]

  spec message = (old @air)[index]
  spec receiver = (old @radios)[message.to]
  claim @radios[message.to].has_heard(receiver, message.from, message.board.value)
  claim @radios == (old @radios).with_item_at(message.to, @radios[message.to])

  // Only the receiver sends anything.
  claim every sent in @air[(old @air).size..] { sent.from == message.to }

  // A post gets a reply, with the receiver's board as it is afterward.
  claim (old @air).is_prefix_of(@air)
  claim if message.kind is :post {
    @air.size > (old @air).size
      and @air.last() is some(reply)
      and reply.from == message.to
      and reply.to == message.from
      and reply.board.value == @radios[message.to].board
  }

  seat = @air[index].to
  actions = @radios[seat].receive(@air[index])
  carry_out(actions, edit @disks[seat], edit @air)
  @lasting_witnesses = proof_only((old self).prove_step(@radios, @air, @disks, seat, message))
}

// The last message in the air takes this one's index.
pub fn Fleet.discard(edit self, index: Size) {
  require index < @air.size
  claim terminates
  claim never panics
  claim @radios == old @radios and @air.size == (old @air).size - 1
  claim every at, message in @air {
    message == (old @air)[if at == index { @air.size } else { at }]
  }

  _ = @air.swap_remove(index)
}

// The other messages keep their order.
pub fn Fleet.discard_first(edit self, count: Size) {
  require count <= @air.size
  claim terminates
  claim never panics
  claim @radios == old @radios and @air == (old @air)[count..]

  @air.remove_range(0, count)
}

// A crash in the middle of a step needs no call of its own. Before the save, it's the same as
// losing the message that came in. After it, it's the same as losing those that went out.
pub fn Fleet.restart(edit self, seat: Seat) {
  require seat < @radios.size
  claim terminates
  claim never panics

  // The radio keeps its board, and forgets who has answered it. Nothing else changes.
  claim @radios[seat].board == (old @radios)[seat].board
  claim every other, is_witness in @radios[seat].witnesses { is_witness == (other == seat) }
  claim @radios == (old @radios).with_item_at(seat, @radios[seat]) and @air == old @air

  @radios[seat] = Radio(seat, @disks[seat])
  @lasting_witnesses = proof_only((old self).prove_step(@radios, @air, @disks, seat, none))
}

fn carry_out(take actions: Actions, edit disk: Board, edit air: List<Message>) {
  Actions { save, send } = take actions
  if take save is some(board) { disk = board }
  air.append(send)
}

// Proves that the fleet's claims still hold once the radio at `seat` has taken a step, and has
// saved and sent what it had to. `self` is the fleet before that, and the lists are as they are
// after it. Returns the next `lasting_witnesses`.
spec fn Fleet.prove_step(
  self,
  radios: [Radio],
  air: [Message],
  disks: [Board],
  seat: Int,
  heard: Message?,
) -> [List<Bool>] {
  require safety.is_step(@radios, radios, @air, seat, heard)
  require @air.is_prefix_of(air), radios[seat].may_send(air[@air.size..])
  require disks.size == radios.size, every at, radio in radios { disks[at] == radio.board }
  claim safety.is_safe(radios, air, result) and safety.are_settled_teams_apart(radios)
  claim every at, team in radios {
    if team.is_settled() { safety.is_saved_by_majority(disks, at, team.number()) }
  }

  witnesses = safety.witnesses_after(@lasting_witnesses, @radios[seat], radios[seat])
  proof {
    safety.step_is_safe(@radios, radios, @air, @lasting_witnesses, seat, heard)
    safety.sending_is_safe(radios, @air, witnesses, seat, air[@air.size..])
    safety.settled_teams_differ(radios, witnesses)
    safety.majorities_have_saved(radios, air, witnesses, disks)
  }

  witnesses
}
