// Finds the instructions that held up a late pixel.
//
// They're defined by a walk back in time, which would need every cycle kept. So this goes forward
// instead, and keeps for each processor what that walk would charge if it began at its latest move.
import ./assembler { Assembly }
import ./beam
import ./deadlock
import ./grid { Id, Mask }
import ./listing as listings { Listing }
import ./machine as machines { Machine }
import ./picture { Picture }
import ./processor
import ./stepper as steppers { Stepper }

// How many cycles are charged to each of the listing's entries.
type Trail = List<Int>

pub data Charges { first_cycle: Int, last_cycle: Int, counts: List<Int> }
pub type Cause = work(Charges) | deadlock | stopped(Id)
pub data Delay { ready: Int?, cause: Cause }

// Takes the cycle of a pixel that was late.
pub fn find(assembly: Assembly, target: Picture, due: Int) -> Delay {
  last_cycle = beam.last_cycle(target)
  var stepper = Stepper.at(assembly.programs, target, 0)
  var trails = List.filled(grid.count, List.filled(assembly.listing.entries.size, 0))
  var culprit: Id? = grid.corner
  while stepper.machine.cycle <= last_cycle and not is_ready(stepper.machine, due) {
    movers = stepper.skip_idle_cycles()
    if stepper.machine.cycle == last_cycle {
      culprit = deadlock.follow_waits(stepper.machine, grid.corner)
    }

    hand_over(edit trails, stepper.machine, movers)
    charge(edit trails, stepper.machine, movers, assembly.listing)
    _ = stepper.step()
  }

  machine = stepper.machine
  ready = if is_ready(machine, due) { machine.cycle } else { none }
  Delay { ready, cause: cause_of(machine, culprit, trails) }
}

fn is_ready(machine: Machine, due: Int) -> Bool {
  machine.cycle > due and machine.instruction(grid.corner) == :put(:beam)
}

// The culprit is where the waits from the corner led on the cycle that has just run.
fn cause_of(machine: Machine, culprit: Id?, trails: [Trail]) -> Cause {
  end = deadlock.follow_waits(machine, grid.corner) else return :deadlock
  if machine.instruction(end) == :halt { return :stopped(end) }

  counts = trails[culprit else panic("a deadlock never ends")]
  :work(Charges {
    first_cycle: machine.cycle - counts.sum(),
    last_cycle: machine.cycle - 1,
    counts,
  })
}

// A processor whose wait ends takes on the trail of its partner, who has only just come to the
// pass.
fn hand_over(edit trails: [Trail], machine: Machine, movers: Mask) {
  proved require movers <= grid.everyone

  var remaining = movers
  while remaining != 0 {
    id = grid.pop(edit remaining)
    if machine.activity[id].since < machine.cycle
        and processor.partner_for(machine.instruction(id), id) is some(partner) {
      trails.edit_two(id, partner, (own, other) => own.copy_from(other))
    }
  }
}

// Charges the cycle that's about to run. No walk goes back past a `put beam`.
fn charge(edit trails: [Trail], machine: Machine, movers: Mask, listing: Listing) {
  proved require movers <= grid.everyone

  var remaining = movers
  while remaining != 0 {
    id = grid.pop(edit remaining)
    if machine.instruction(id) == :put(:beam) {
      trails[id].fill(0)
    } else {
      trails[id][listing.index_of(id, machine.processors[id].address)] += 1
    }
  }
}
