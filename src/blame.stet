// Finds the instructions that held up a late pixel.
//
// They're defined by a walk back in time, which would need every cycle kept. So this goes forward
// instead, and keeps for each processor what that walk would charge if it began at its latest move.
part blame_rules

import ./beam
import ./deadlock
import ./frame as frames { Frame }
import ./grid { Id, Mask }
import ./ideal { Run }
import ./listing as listings { Listing }
import ./machine as machines { Machine }
import ./pixel { late }
import ./processor
import ./rules { State }
import ./stepper as steppers { Stepper }
import ./walk { Charge, back_from, end_of_waits }

// How many cycles are charged to each of the listing's entries.
type Trail = List<Int>

pub data Charges { first_cycle: Int, last_cycle: Int, counts: List<Int> }
pub type Cause = work(Charges) | deadlock | stopped(Id)
pub data Delay { due: Int, ready: Int?, cause: Cause }

// Explains the frame's first late pixel, if it has one.
pub fn find(frame: Frame, listing: Listing) -> Delay? {
  spec size = frame.target.height * frame.target.width
  claim match frame.score.late.first {
    none => result is none
    some(miss) => result is some(delay)
      and delay.due == frame.model.due(miss.position)
      and delay.is_right(listing, frame.model, frame.model.start(size))
  }

  // The frame is only run again if there are instructions to charge.
  claim if result?.cause is not some(:work(_)) { Stepper.at never called }

  miss = try frame.score.late.first
  target = frame.target
  model = frame.model
  due = beam.due_cycle(target.timing, target.width, miss.position)

  // A value that was ever ready would have gone to a later pixel, or still be waiting for one.
  proof late_pixels_mean_no_offer(model, miss.position, size)
  dead_end = find_dead_end(frame.machine)
  if frame.stays_late() and dead_end is some(cause) { return Delay { due, ready: none, cause } }

  last_cycle = beam.last_cycle(target)
  var stepper = Stepper.at(frame.programs, target, 0)
  var trails = List.filled(grid.count, List.filled(listing.entries.size, 0))
  var culprit: Id? = grid.corner
  proof ideal.there_is_one_run(
    frame.programs, target, model, frame.machine, stepper.model, stepper.machine,
  )

  // The beam comes on both of these cycles, so neither is skipped as idle.
  proof {
    ideal.the_beam_comes_once(model, miss.position)
    ideal.the_beam_comes_once(model, size - 1)
  }

  prove model.has_beam(due) and model.has_beam(last_cycle) and 0 <= due <= last_cycle
  while stepper.machine.cycle <= last_cycle and not is_ready(stepper.machine, due) {
    invariant stepper.model == model and stepper.machine.cycle <= last_cycle + 1
    invariant are_up_to_date(trails, listing, model, stepper.machine)
    invariant every cycle in due + 1..stepper.machine.cycle { not is_offering(model, cycle) }
    invariant if stepper.machine.cycle <= last_cycle {
      culprit == grid.corner
    } else {
      culprit is none or culprit == end_of_waits(model.state(last_cycle), grid.corner)
    }

    movers = stepper.skip_idle_cycles()
    if stepper.machine.cycle == last_cycle {
      culprit = deadlock.follow_waits(stepper.machine, grid.corner)
    }

    hand_over(edit trails, stepper.machine, movers, proof_only(listing), model)
    charge(edit trails, stepper.machine, movers, listing, model)
    _ = stepper.step()
  }

  machine = stepper.machine
  ready = if is_ready(machine, due) { machine.cycle } else { none }

  // If it's never ready, this is the frame's last state, where a dead end would have been found.
  prove can_go_on(machine.state()) by {
    if ready is none {
      prove machine.cycle == frame.machine.cycle and frame.stays_late()
    } else {
      walk.waits_end_for_good(machine.state(), grid.corner, 0, grid.count)
    }
  }

  Delay { due, ready, cause: :work(charges_of(machine, culprit, trails)) }
}

// Returns the deadlock or the stopped processor that the corner's waits lead to, if they do.
fn find_dead_end(machine: Machine) -> Cause? {
  claim if result is none { can_go_on(machine.state()) }
  claim if result is some(cause) {
    cause is not :work(_) and every run: Run {
      every listing: Listing {
        if machine.is_in(run) { cause.is_right(listing, run, machine.cycle) }
      }
    }
  }

  claim if result is not none { machine.instruction(grid.corner) != :put(:beam) }

  end = deadlock.follow_waits(machine, grid.corner) else return :deadlock
  if machine.instruction(end) == :halt { :stopped(end) } else { none }
}

fn is_ready(machine: Machine, due: Int) -> Bool {
  machine.cycle > due and machine.instruction(grid.corner) == :put(:beam)
}

// The culprit is where the waits from the corner led on the cycle that has just run.
fn charges_of(machine: Machine, culprit: Id?, trails: [Trail]) -> Charges {
  claim every run: Run {
    every listing: Listing {
      if machine.is_in(run)
          and machine.cycle > 0
          and can_go_on(machine.state())
          and are_up_to_date(trails, listing, run, machine)
          and (culprit is none
            or culprit == grid.corner
            or culprit == end_of_waits(run.state(machine.cycle - 1), grid.corner)) {
        Cause.work(result).is_right(listing, run, machine.cycle)
      }
    }
  } by {
    if culprit is some(id) {
      ideal.time_goes_on(run, machine.cycle - 1, machine.cycle)
      walk.a_mover_waits_for_nobody(run, machine.cycle - 1, id)
      walk.only_movers_are_charged(run, machine.cycle - 1, id)
    }
  }

  mover = culprit else panic("a deadlock never ends")
  if machine.activity[mover].since != machine.cycle {
    panic("the waits end at a processor that moves")
  }

  counts = trails[mover]
  Charges { first_cycle: machine.cycle - counts.sum(), last_cycle: machine.cycle - 1, counts }
}

// A processor whose wait ends takes on the trail of its partner, who came to the pass last.
fn hand_over(
  edit trails: [Trail],
  machine: Machine,
  movers: Mask,
  listing: ProofOnly<Listing>,
  run: ProofOnly<Run>,
) {
  proved require machine.is_in(run) and are_movers(movers, run, machine.cycle)
  proved require are_up_to_date(trails, listing, run, machine)
  claim trails.size == grid.count
  claim every id in 0..grid.count { is_handed_over(trails[id], listing, run, machine.cycle, id) }

  var remaining = movers
  while remaining != 0 {
    invariant remaining <= grid.everyone and trails.size == grid.count
    invariant every other in 0..grid.count {
      if grid.has(remaining, other) {
        grid.has(movers, other) and is_up_to_date(trails[other], listing, run, machine.cycle, other)
      } else {
        is_handed_over(trails[other], listing, run, machine.cycle, other)
      }
    }

    id = grid.pop(edit remaining)
    proof {
      if run.since(machine.cycle, id) != machine.cycle and machine.instruction(id) != :put(:beam) {
        walk.a_wait_leads_to_the_partner(run, machine.cycle, id)
      }
    }

    if machine.activity[id].since != machine.cycle
        and processor.partner_for(machine.instruction(id), id) is some(partner) {
      trails.edit_two(id, partner, (own, other) => own.copy_from(other))
    }
  }
}

// Charges the cycle that's about to run. No walk goes back past a `put beam`.
fn charge(
  edit trails: [Trail],
  machine: Machine,
  movers: Mask,
  listing: Listing,
  run: ProofOnly<Run>,
) {
  proved require machine.is_in(run)
    and are_movers(movers, run, machine.cycle)
    and trails.size == grid.count
  proved require every id in 0..grid.count {
    is_handed_over(trails[id], listing, run, machine.cycle, id)
  }

  claim trails.size == grid.count
  claim every id in 0..grid.count {
    is_up_to_date(trails[id], listing, run, machine.cycle + 1, id)
  }

  var remaining = movers
  while remaining != 0 {
    invariant remaining <= grid.everyone and trails.size == grid.count
    invariant every other in 0..grid.count {
      if grid.has(remaining, other) {
        grid.has(movers, other)
          and is_handed_over(trails[other], listing, run, machine.cycle, other)
      } else {
        is_up_to_date(trails[other], listing, run, machine.cycle + 1, other)
      }
    }

    id = grid.pop(edit remaining)
    proof walk.a_mover_waits_for_nobody(run, machine.cycle, id)
    if machine.instruction(id) == :put(:beam) {
      trails[id].fill(0)
    } else {
      trails[id][listing.index_of(id, machine.processors[id].address)] += 1
    }
  }
}
