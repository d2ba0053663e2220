// The rules of the machine, a processor at a time and without any masks, and what follows from
// them.
part of machine

pub spec fn Machine.is_sending(self, id: Id, side: Side) -> Bool {
  @instruction(id) == :put(:neighbor(side))
}

pub spec fn Machine.is_receiving(self, id: Id, side: Side) -> Bool {
  @instruction(id) is :calculate(_, :neighbor(from)) and from == side
}

pub spec fn Machine.meets(self, id: Id, side: Side) -> Bool {
  grid.neighbor(id, side) is some(other)
    and ((@is_sending(id, side) and @is_receiving(other, grid.opposite(side)))
      or (@is_receiving(id, side) and @is_sending(other, grid.opposite(side))))
}

pub spec fn Machine.can_move(self, id: Id, with_beam: Bool) -> Bool {
  match @instruction(id) {
    :calculate(_, :neighbor(side)) | :put(:neighbor(side)) => @meets(id, side)
    :put(:beam) => with_beam and id == grid.corner
    :halt => false
    else => true
  }
}

// The value that a processor gets if it receives one on this cycle.
spec fn Machine.heard_by(self, id: Id) -> u8 {
  if @instruction(id) is :calculate(_, :neighbor(side)) and grid.neighbor(id, side) is some(other) {
    @processors[other].a
  } else {
    0
  }
}

// It carried out one instruction, with the value that its partner had before.
pub spec fn has_moved(before: Machine, after: Machine, id: Id) -> Bool {
  slot = before.slot(id)
  after.processors[id]
      == manual.carried_out(before.processors[id], slot.instruction, slot.next, before.heard_by(id))
    and after.activity[id].worked == before.activity[id].worked + 1
    and after.activity[id].since == before.cycle + 1
}

pub spec fn has_stayed(before: Machine, after: Machine, id: Id) -> Bool {
  after.processors[id] == before.processors[id] and after.activity[id] == before.activity[id]
}

// One cycle. No order comes into it: all that happens depends on the grid as the cycle began.
pub spec fn follows(before: Machine, after: Machine, with_beam: Bool) -> Bool {
  after.cycle == before.cycle + 1 and after.slots == before.slots and every id in 0..grid.count {
    if before.can_move(id, with_beam) {
      has_moved(before, after, id)
    } else {
      has_stayed(before, after, id)
    }
  }
}

pub spec fn Machine.is_waiting_for(self, id: Id, other: Id) -> Bool {
  match @instruction(id) {
    :calculate(_, :neighbor(side)) | :put(:neighbor(side)) =>
      grid.neighbor(id, side) == other and not @meets(id, side)
    else => false
  }
}

pub proof fn a_cycle_has_one_outcome(
  before: Machine,
  one: Machine,
  other: Machine,
  with_beam: Bool,
) {
  require follows(before, one, with_beam), follows(before, other, with_beam)
  claim every id in 0..grid.count { has_stayed(one, other, id) }
}

spec fn has_finished(before: Machine, after: Machine, id: Id) -> Bool {
  after.activity[id].worked != before.activity[id].worked
}

pub proof fn each_value_is_received_once(
  before: Machine,
  after: Machine,
  with_beam: Bool,
  id: Id,
  side: Side,
) {
  require follows(before, after, with_beam)

  spec back = grid.opposite(side)

  // None is lost: a send only finishes together with the receive that it faces.
  claim if before.is_sending(id, side) and has_finished(before, after, id) {
    grid.neighbor(id, side) is some(receiver)
      and before.is_receiving(receiver, back)
      and has_finished(before, after, receiver)
  }

  // None is doubled, made up or changed: a receive uses up a send, and gets the sender's value.
  claim if before.is_receiving(id, side) and has_finished(before, after, id) {
    grid.neighbor(id, side) is some(sender)
      and before.is_sending(sender, back)
      and has_finished(before, after, sender)
      and after.processors[sender].address == before.slot(sender).next
      and before.instruction(id) is :calculate(operation, _)
      and after.processors[id].a
        == manual.calculated(operation, before.processors[id].a, before.processors[sender].a)
  }

  // None is held back once both sides are ready.
  claim if before.meets(id, side) { has_finished(before, after, id) }
}
