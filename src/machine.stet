// The whole grid, a cycle at a time.
//
// There's a mask for each thing that a processor can need. A few shifts of those find every pair
// that's ready to pass a value, so a blocked processor costs nothing, not even to count its wait.
import ./assembler { Programs }
import ./code { Instruction }
import ./grid { Id, Mask, Side }
import ./processor { Need, Processor, Slot, to_get, to_put }

const need_count = Need.all.size

pub type Machine {
  slots: [[Slot; code.capacity]; grid.count],
  pub readonly processors: [Processor; grid.count],
  needing: [Mask; need_count],
  pub readonly cycle: Int,  // the next one to run
}

pub fn Machine.new(programs: Programs) -> Machine {
  var slots = [[Slot.new([], 0, 0); code.capacity]; grid.count], needing = [Mask(0); need_count]
  for id in 0..grid.count {
    for address in 0..code.capacity { slots[id][address] = Slot.new(programs[id], address, id) }
    needing[Int(slots[id][0].need)] |= grid.only(id)
  }

  Machine { slots, processors: [Processor {}; grid.count], needing, cycle: 0 }
}

// Runs the cycles before this one, with the beam away.
pub fn Machine.run_until(edit self, cycle: Int) {
  require cycle >= @cycle

  while @cycle < cycle {
    ready = @ready(with_beam: false)

    // If nobody can move now, nobody can until the beam comes.
    if ready == 0 { @cycle = cycle } else { @tick(ready) }
  }
}

// Runs one cycle with the beam at the corner, and returns the value that it took, if one was there.
pub fn Machine.meet_beam(edit self) -> u8? {
  is_offered = grid.has(@those_needing(:beam), grid.corner)
  value = @processors[grid.corner].a
  @tick(@ready(with_beam: true))
  if is_offered { value } else { none }
}

pub fn Machine.instruction(self, id: Id) -> Instruction { @slot(id).instruction }

// Returns how many cycles a processor has spent blocked. One that has halted isn't waiting.
pub fn Machine.waiting_cycles(self, id: Id) -> Int {
  end = if @instruction(id) == :halt { @processors[id].since } else { @cycle }
  end - @processors[id].worked
}

// Returns the neighbor that's holding a processor up, by not being ready for their pass.
pub fn Machine.waits_for(self, id: Id) -> Id? {
  if grid.has(@ready(with_beam: false), id) { return none }
  processor.partner_for(@instruction(id), id)
}

inline fn Machine.slot(self, id: Id) -> Slot { @slots[id][@processors[id].address] }

inline fn Machine.those_needing(self, need: Need) -> Mask { @needing[Int(need)] }

// Returns the processors that can finish an instruction on this cycle.
inline fn Machine.ready(self, with_beam: Bool) -> Mask {
  drawing = if with_beam { @those_needing(:beam) & grid.only(grid.corner) } else { 0 }
  meeting = @meeting(:up) | @meeting(:down) | @meeting(:left) | @meeting(:right)
  @those_needing(:nothing) | drawing | meeting
}

// Returns the processors whose neighbor on that side is ready for the other half of their pass.
inline fn Machine.meeting(self, side: Side) -> Mask {
  back = grid.opposite(side)
  senders = @those_needing(to_put(side)) & grid.facing(@those_needing(to_get(back)), side)
  receivers = @those_needing(to_get(side)) & grid.facing(@those_needing(to_put(back)), side)
  senders | receivers
}

// Who moves was settled before anyone did, so the order of this loop doesn't matter.
fn Machine.tick(edit self, ready: Mask) {
  var remaining = ready
  while remaining != 0 {
    @execute(remaining.trailing_zeros())
    remaining &= remaining - 1
  }

  @cycle += 1
}

inline fn Machine.execute(edit self, id: Id) {
  slot = @slot(id)
  @processors[id] = @processors[id].after(slot, @processors[slot.partner].a, @cycle)
  @needing[Int(slot.need)] &= ~grid.only(id)
  @needing[Int(@slot(id).need)] |= grid.only(id)
}
