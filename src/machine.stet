// The whole grid, a cycle at a time.
//
// There's a mask for each thing that a processor can need. A few shifts of those find every pair
// that's ready to pass a value, so a blocked processor costs nothing, not even to count its wait.
import ./assembler { Programs }
import ./code { Instruction }
import ./grid { Id, Mask, Side }
import ./ideal { Run }
import ./processor { Need, Processor, Slot, to_get, to_put }
import ./rules { State, follows, has_moved, has_stayed }

const need_count = Need.all.size

pub type Slots = [[Slot; code.capacity]; grid.count]

pub data Activity {
  worked: Int = 0,  // how many instructions a processor has finished, at one cycle each
  since: Int = 0,   // the cycle on which it came to the current one
}

pub type Machine {
  pub readonly slots: Slots,
  pub readonly processors: [Processor; grid.count],
  pub readonly activity: [Activity; grid.count],
  needing: [Mask; need_count],
  pub readonly cycle: Int,  // the next one to run
}
  claim every id in 0..grid.count {
    every address in 0..code.capacity { @slots[id][address].suits(id) }
  }
  // The masks are never stale.
  claim every id in 0..grid.count {
    every need in 0..need_count {
      grid.has(@needing[need], id) == (Int(@slots[id][@processors[id].address].need) == need)
    }
  }

pub spec fn Machine.state(self) -> State { State { slots: @slots, processors: @processors } }

// It's just as the ideal machine is, on the same cycle of that run.
pub spec fn Machine.is_in(self, run: Run) -> Bool {
  opaque

  @cycle >= 0
    and @slots == run.slots
    and @processors == run.processors(@cycle)
    and every id in 0..grid.count {
      @activity[id].worked == run.worked(@cycle, id)
        and @activity[id].since == run.since(@cycle, id)
    }
}

pub fn Machine.new(programs: Programs) -> Machine {
  claim result.cycle == 0
  claim every run: Run {
    if run.slots == result.slots { result.is_in(run) }
  }

  claim every id in 0..grid.count {
    every address in 0..code.capacity { result.slots[id][address].is_at(programs[id], address) }
  }

  var slots: Slots = [[Slot.new([], 0, 0); code.capacity]; grid.count]
  for id in 0..grid.count { slots[id] = processor.decode_all(programs[id], id) }

  processors = [Processor {}; grid.count]
  needing = masks_for(slots, processors)
  Machine { slots, processors, activity: [Activity {}; grid.count], needing, cycle: 0 }
}

// Carries on from another moment of a run of the same programs.
pub fn Machine.resume(
  edit self,
  processors: [Processor; grid.count],
  activity: [Activity; grid.count],
  cycle: Int,
) {
  claim @slots == old @slots
    and @processors == processors
    and @activity == activity
    and @cycle == cycle

  @needing = masks_for(@slots, processors)
  (@processors, @activity, @cycle) = (processors, activity, cycle)
}

fn masks_for(slots: Slots, processors: [Processor; grid.count]) -> [Mask; need_count] {
  claim every id in 0..grid.count {
    every need in 0..need_count {
      grid.has(result[need], id) == (Int(slots[id][processors[id].address].need) == need)
    }
  }

  var needing = [Mask(0); need_count]
  for id in 0..grid.count {
    invariant every other in 0..grid.count {
      every need in 0..need_count {
        grid.has(needing[need], other)
          == (other < id and Int(slots[other][processors[other].address].need) == need)
      }
    }

    need = Int(slots[id][processors[id].address].need)
    needing[need] = grid.adding(needing[need], id)
  }

  needing
}

// Runs the cycles before this one, with the beam away.
pub fn Machine.run_until(edit self, cycle: Int) {
  require cycle >= @cycle
  claim @cycle == cycle
  claim every run: Run {
    if (old self).is_in(run) and run.is_beam_away(old @cycle, cycle) { @is_in(run) }
  }

  while @cycle < cycle {
    invariant old @cycle <= @cycle <= cycle
    invariant every run: Run {
      if (old self).is_in(run) and run.is_beam_away(old @cycle, cycle) { @is_in(run) }
    }

    spec before = self

    // If nobody can move now, nobody can until the beam comes.
    if not @step(with_beam: false) {
      @cycle = cycle
      prove every run: Run {
        if before.is_in(run) and run.is_beam_away(before.cycle, cycle) { @is_in(run) }
      } by {
        ideal.stays_still(run, before.cycle, cycle)
      }
    }
  }
}

// Runs one cycle with the beam at the corner, and returns the value that it took, if one was there.
pub fn Machine.meet_beam(edit self) -> u8? {
  claim follows(old self, self, with_beam: true)
  claim every run: Run {
    if (old self).is_in(run) and run.has_beam(old @cycle) { @is_in(run) }
  }

  claim (result is not none) == ((old self).instruction(grid.corner) == :put(:beam))
  claim if result is some(value) {
    value == (old self).processors[grid.corner].a and has_moved(old self, self, grid.corner)
  }

  is_offered = @slot(grid.corner).need == :beam
  value = @processors[grid.corner].a
  _ = @step(with_beam: true)
  if is_offered { value } else { none }
}

pub fn Machine.instruction(self, id: Id) -> Instruction { @slot(id).instruction }

// Returns how many cycles a processor has spent blocked. One that has halted isn't waiting.
pub fn Machine.waiting_cycles(self, id: Id) -> Int {
  claim every run: Run {
    if @is_in(run) { result == run.waited(@cycle, id) }
  } by {
    ideal.waits_are_the_rest(run, @cycle, id)
  }

  end = if @instruction(id) == :halt { @activity[id].since } else { @cycle }
  end - @activity[id].worked
}

// Returns the neighbor that's holding a processor up, by not being ready for their pass.
pub fn Machine.waits_for(self, id: Id) -> Id? {
  claim every other in 0..grid.count { (result == other) == @state().is_waiting_for(id, other) }

  if grid.has(@ready(with_beam: false), id) { return none }
  processor.partner_for(@instruction(id), id)
}

inline fn Machine.slot(self, id: Id) -> Slot { @slots[id][@processors[id].address] }

inline fn Machine.those_needing(self, need: Need) -> Mask { @needing[Int(need)] }

// Returns the processors that can finish an instruction on this cycle.
pub inline fn Machine.ready(self, with_beam: Bool) -> Mask {
  claim result <= grid.everyone
  claim every id in 0..grid.count { grid.has(result, id) == @state().can_move(id, with_beam) }

  drawing = if with_beam { @those_needing(:beam) & grid.only(grid.corner) } else { 0 }
  meeting = @meeting(:up) | @meeting(:down) | @meeting(:left) | @meeting(:right)
  (@those_needing(:nothing) | drawing | meeting) & grid.everyone
}

// Returns the processors whose neighbor on that side is ready for the other half of their pass.
inline fn Machine.meeting(self, side: Side) -> Mask {
  claim every id in 0..grid.count { grid.has(result, id) == @state().meets(id, side) }

  back = grid.opposite(side)
  senders = @those_needing(to_put(side)) & grid.facing(@those_needing(to_get(back)), side)
  receivers = @those_needing(to_get(side)) & grid.facing(@those_needing(to_put(back)), side)
  senders | receivers
}

// Runs one cycle, and returns whether anybody moved.
fn Machine.step(edit self, with_beam: Bool) -> Bool {
  claim follows(old self, self, with_beam)
  claim every run: Run {
    if (old self).is_in(run) and run.has_beam(old @cycle) == with_beam { @is_in(run) }
  } by {
    ideal.goes_by_the_rules(run, old self, self)
  }

  claim result == any id in 0..grid.count { (old self).state().can_move(id, with_beam) }

  ready = @ready(with_beam)
  var remaining = ready
  while remaining != 0 {
    invariant every id in 0..grid.count {
      if grid.has(remaining, id) { grid.has(ready, id) }
    }

    invariant every id in 0..grid.count {
      if grid.has(ready, id) and not grid.has(remaining, id) {
        has_moved(old self, self, id)
      } else {
        has_stayed(old self, self, id)
      }
    }

    mover = grid.pop(edit remaining)
    proof rules.order_makes_no_difference((old self).state(), @state(), with_beam, mover)
    @execute(mover)
  }

  @cycle += 1
  ready != 0
}

inline fn Machine.execute(edit self, id: Id) {
  proved require if @instruction(id) is :calculate(_, :neighbor(side)) {
    grid.neighbor(id, side) is not none
  }

  claim @cycle == old @cycle and @slots == old @slots and has_moved(old self, self, id)
  claim every other in 0..grid.count { other == id or has_stayed(old self, self, other) }

  slot = @slot(id)
  next = @processors[id].after(slot, @processors[slot.partner].a)
  (was, now) = (Int(slot.need), Int(@slots[id][next.address].need))
  @processors[id] = next
  @activity[id] = Activity { worked: @activity[id].worked + 1, since: @cycle + 1 }
  @needing[was] = grid.without(@needing[was], id)
  @needing[now] = grid.adding(@needing[now], id)
}
