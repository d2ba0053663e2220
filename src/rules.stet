// The rules of one cycle, a processor at a time and without any masks, and what follows from them.
import ./code { Instruction }
import ./grid { Id, Side }
import ./machine { Machine, Slots }
import ./manual
import ./processor { Processor }

pub type Processors = [Processor; grid.count]

// All that a cycle depends on, but for the beam.
pub spec data State { slots: Slots, processors: Processors }

pub spec fn State.instruction(self, id: Id) -> Instruction {
  @slots[id][@processors[id].address].instruction
}

pub spec fn State.next_address(self, id: Id) -> code.Address {
  @slots[id][@processors[id].address].next
}

pub spec fn State.is_sending(self, id: Id, side: Side) -> Bool {
  @instruction(id) == :put(:neighbor(side))
}

pub spec fn State.is_receiving(self, id: Id, side: Side) -> Bool {
  @instruction(id) is :calculate(_, :neighbor(from)) and from == side
}

pub spec fn State.meets(self, id: Id, side: Side) -> Bool {
  grid.neighbor(id, side) is some(other)
    and ((@is_sending(id, side) and @is_receiving(other, grid.opposite(side)))
      or (@is_receiving(id, side) and @is_sending(other, grid.opposite(side))))
}

pub spec fn State.can_move(self, id: Id, with_beam: Bool) -> Bool {
  opaque

  match @instruction(id) {
    :calculate(_, :neighbor(side)) | :put(:neighbor(side)) => @meets(id, side)
    :put(:beam) => with_beam and id == grid.corner
    :halt => false
    else => true
  }
}

pub spec fn State.is_waiting_for(self, id: Id, other: Id) -> Bool {
  match @instruction(id) {
    :calculate(_, :neighbor(side)) | :put(:neighbor(side)) =>
      grid.neighbor(id, side) == other and not @meets(id, side)
    else => false
  }
}

// The value that a processor gets if it receives one on this cycle.
pub spec fn State.heard_by(self, id: Id) -> u8 {
  if @instruction(id) is :calculate(_, :neighbor(side)) and grid.neighbor(id, side) is some(other) {
    @processors[other].a
  } else {
    0
  }
}

// A processor once it has carried out one instruction, with the value that its partner had before.
pub spec fn State.moved(self, id: Id) -> Processor {
  manual.carried_out(@processors[id], @instruction(id), @next_address(id), @heard_by(id))
}

// One cycle. No order comes into it: all that happens depends on the grid as the cycle began.
pub spec fn State.after(self, with_beam: Bool) -> Processors {
  opaque

  claim every id in 0..grid.count {
    result[id] == if @can_move(id, with_beam) { @moved(id) } else { @processors[id] }
  }

  var next = @processors
  for id in 0..grid.count {
    invariant every other in 0..grid.count {
      next[other]
        == if other < id and @can_move(other, with_beam) {
          @moved(other)
        } else {
          @processors[other]
        }
    }

    if @can_move(id, with_beam) { next[id] = @moved(id) }
  }

  next
}

// This is for any state, so it holds on every cycle of a run, and of a machine that `follows`.
pub proof fn no_value_is_lost_or_doubled(state: State, with_beam: Bool, id: Id, side: Side) {
  spec moves = state.can_move(id, with_beam)
  spec after = state.after(with_beam)
  spec back = grid.opposite(side)

  // A send finishes just when the receive that faces it does, and two that are ready always pass.
  claim if state.is_sending(id, side) {
    moves == (grid.neighbor(id, side) is some(receiver) and state.is_receiving(receiver, back))
  }

  claim if state.is_receiving(id, side) {
    moves == (grid.neighbor(id, side) is some(sender) and state.is_sending(sender, back))
  }

  claim if state.meets(id, side) {
    moves and grid.neighbor(id, side) is some(other) and state.can_move(other, with_beam)
  }

  // The receiver gets the sender's value. Both then go on, so neither can pass it again.
  claim if state.is_receiving(id, side) and moves {
    grid.neighbor(id, side) is some(sender)
      and after[sender].address == state.next_address(sender)
      and after[id].address == state.next_address(id)
      and state.instruction(id) is :calculate(operation, _)
      and after[id].a
        == manual.calculated(operation, state.processors[id].a, state.processors[sender].a)
  }
}

pub proof fn a_sender_moves_with_its_receiver(state: State, with_beam: Bool, id: Id) {
  require state.can_move(id, with_beam)
  claim if state.instruction(id) is :calculate(_, :neighbor(side)) {
    grid.neighbor(id, side) is some(sender)
      and state.can_move(sender, with_beam)
      and state.moved(sender).a == state.processors[sender].a
  }
}

// A processor does the same whichever others have already had their turn in this cycle.
pub proof fn order_makes_no_difference(start: State, now: State, with_beam: Bool, id: Id) {
  require now.slots == start.slots, now.processors[id] == start.processors[id]
  require start.can_move(id, with_beam)
  require every other in 0..grid.count {
    now.processors[other] == start.processors[other] or now.processors[other] == start.moved(other)
  }

  claim now.moved(id) == start.moved(id)
}

pub spec fn has_moved(before: Machine, after: Machine, id: Id) -> Bool {
  after.processors[id] == before.state().moved(id)
    and after.activity[id].worked == before.activity[id].worked + 1
    and after.activity[id].since == before.cycle + 1
}

pub spec fn has_stayed(before: Machine, after: Machine, id: Id) -> Bool {
  after.processors[id] == before.processors[id] and after.activity[id] == before.activity[id]
}

// The same cycle, in a machine that also keeps counts.
pub spec fn follows(before: Machine, after: Machine, with_beam: Bool) -> Bool {
  after.cycle == before.cycle + 1 and after.slots == before.slots and every id in 0..grid.count {
    if before.state().can_move(id, with_beam) {
      has_moved(before, after, id)
    } else {
      has_stayed(before, after, id)
    }
  }
}

pub proof fn a_cycle_has_one_outcome(
  before: Machine,
  one: Machine,
  other: Machine,
  with_beam: Bool,
) {
  require follows(before, one, with_beam), follows(before, other, with_beam)
  claim every id in 0..grid.count { has_stayed(one, other, id) }
}
