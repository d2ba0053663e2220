// Finds the instructions that held up a late pixel.
//
// They're defined by a walk back in time, which would need every cycle kept. So this goes forward
// instead, and keeps for each processor what that walk would charge if it began at its latest move.
part blame_rules

import ./beam
import ./deadlock
import ./frame as frames { Frame }
import ./grid { Id, Mask }
import ./ideal { Run }
import ./listing as listings { Listing }
import ./machine as machines { Machine }
import ./pixel { late }
import ./processor
import ./rules { State }
import ./stepper as steppers { Stepper }
import ./walk { Charge, back_from, end_of_waits }

// How many cycles are charged to each of the listing's entries.
type Trail = List<Int>

pub data Charges { first_cycle: Int, last_cycle: Int, counts: List<Int> }
pub type Cause = work(Charges) | deadlock | stopped(Id)
pub data Delay { due: Int, ready: Int?, cause: Cause }

// Explains the frame's first late pixel, if it has one.
pub fn find(frame: Frame, listing: Listing) -> Delay? {
  spec size = frame.target.height * frame.target.width
  claim match frame.score.late.first {
    none => result is none
    some(miss) => result is some(delay)
      and delay.due == frame.model.due(miss.position)
      and delay.is_right(listing, frame.model, frame.model.start(size))
  }

  // The frame is only run again if there are instructions to charge.
  claim if result?.cause is not some(:work(_)) { Stepper.at never called }

  miss = try frame.score.late.first
  due = beam.due_cycle(frame.target.timing, frame.target.width, miss.position)

  // A value that was ever ready would have gone to a later pixel, or still be waiting for one.
  proof late_pixels_mean_no_offer(frame.model, miss.position, size)
  if frame.stays_late() and find_dead_end(frame.machine) is some(cause) {
    return Delay { due, ready: none, cause }
  }

  rerun(frame, listing, due)
}

// Returns the deadlock or the stopped processor that the corner's waits lead to, if they do.
fn find_dead_end(machine: Machine) -> Cause? {
  claim if result is none { can_go_on(machine.state()) }
  claim if result is some(cause) {
    cause is not :work(_) and every run: Run {
      every listing: Listing {
        if machine.is_in(run) { cause.is_right(listing, run, machine.cycle) }
      }
    }
  }

  claim if result is not none { machine.instruction(grid.corner) != :put(:beam) }

  end = deadlock.follow_waits(machine, grid.corner) else return :deadlock
  if machine.instruction(end) == :halt { :stopped(end) } else { none }
}

// Runs the frame again, until the value that missed the cycle `due` is ready or the frame ends.
fn rerun(frame: Frame, listing: Listing, due: Int) -> Delay {
  spec run = frame.model
  spec size = frame.target.height * frame.target.width
  spec frame_end = run.start(size)
  proved require 0 <= due < frame_end and run.has_beam(due)

  // The frame doesn't end in a dead end, or else the value was ready before that.
  proved require can_go_on(frame.machine.state())
    or any cycle in due + 1..frame_end + 1 { is_offering(run, cycle) }
  claim result.due == due and result.cause is :work(_) and result.is_right(listing, run, frame_end)

  last_cycle = beam.last_cycle(frame.target)
  var stepper = Stepper.at(frame.programs, frame.target, 0)
  var trails = List.filled(grid.count, List.filled(listing.entries.size, 0))
  proof ideal.there_is_one_run(
    frame.programs, frame.target, run, frame.machine, stepper.model, stepper.machine,
  )

  // The beam comes on the last cycle too, so neither that nor `due` is skipped as idle.
  proof ideal.the_beam_comes_once(run, size - 1)
  loop {
    invariant stepper.model == run and stepper.machine.cycle <= last_cycle
    invariant are_up_to_date(trails, listing, run, stepper.machine)
    invariant every cycle in due + 1..stepper.machine.cycle + 1 { not is_offering(run, cycle) }

    movers = stepper.skip_idle_cycles()
    prove every cycle in due + 1..stepper.machine.cycle + 1 { not is_offering(run, cycle) }

    // If the walk back starts on this cycle, it starts where the corner's waits lead. A corner
    // that becomes ready is moving, so they only need following if the frame is about to end.
    is_last = stepper.machine.cycle == last_cycle
    walk_start = if is_last {
      deadlock.follow_waits(stepper.machine, grid.corner) else panic("a dead end isn't run again")
    } else {
      grid.corner
    }

    hand_over(edit trails, stepper.machine, movers, proof_only(listing), frame.model)
    charge(edit trails, stepper.machine, movers, listing, frame.model)
    _ = stepper.step()

    machine = stepper.machine
    ready = if is_ready(machine, due) { machine.cycle } else { none }
    prove machine.is_in(run)
    prove machine.state() == run.state(machine.cycle)
    if ready is none and not is_last { continue }

    // If it's never ready, this is the frame's last state, which is no dead end.
    prove can_go_on(machine.state()) by {
      if ready is not none {
        walk.waits_end_for_good(machine.state(), grid.corner, 0, grid.count)
      }
    }

    return Delay { due, ready, cause: :work(charges_of(machine, walk_start, trails)) }
  }
}

fn is_ready(machine: Machine, due: Int) -> Bool {
  claim every run: Run {
    if machine.is_in(run) {
      result == (machine.cycle > due and is_offering(run, machine.cycle))
    }
  }

  machine.cycle > due and machine.instruction(grid.corner) == :put(:beam)
}

// Returns what's charged by a walk back that starts at this processor, on the cycle that just ran.
fn charges_of(machine: Machine, start: Id, trails: [Trail]) -> Charges {
  claim every run: Run {
    every listing: Listing {
      if machine.is_in(run)
          and machine.cycle > 0
          and can_go_on(machine.state())
          and are_up_to_date(trails, listing, run, machine)
          and (start == grid.corner
            or start == end_of_waits(run.state(machine.cycle - 1), grid.corner)) {
        Cause.work(result).is_right(listing, run, machine.cycle)
      }
    }
  } by {
    ideal.time_goes_on(run, machine.cycle - 1, machine.cycle)
    walk.a_mover_waits_for_nobody(run, machine.cycle - 1, start)
    walk.only_movers_are_charged(run, machine.cycle - 1, start)
  }

  if machine.activity[start].since != machine.cycle {
    panic("the waits end at a processor that moves")
  }

  counts = trails[start]
  Charges { first_cycle: machine.cycle - counts.sum(), last_cycle: machine.cycle - 1, counts }
}

// A processor whose wait ends takes on the trail of its partner, who came to the pass last.
fn hand_over(
  edit trails: [Trail],
  machine: Machine,
  movers: Mask,
  listing: ProofOnly<Listing>,
  run: ProofOnly<Run>,
) {
  proved require machine.is_in(run) and are_movers(movers, run, machine.cycle)
  proved require are_up_to_date(trails, listing, run, machine)
  claim trails.size == grid.count
  claim every id in 0..grid.count { is_handed_over(trails[id], listing, run, machine.cycle, id) }

  var remaining = movers
  while remaining != 0 {
    invariant remaining <= grid.everyone and trails.size == grid.count
    invariant every other in 0..grid.count {
      if grid.has(remaining, other) {
        grid.has(movers, other) and is_up_to_date(trails[other], listing, run, machine.cycle, other)
      } else {
        is_handed_over(trails[other], listing, run, machine.cycle, other)
      }
    }

    id = grid.pop(edit remaining)
    proof {
      if run.since(machine.cycle, id) != machine.cycle and machine.instruction(id) != :put(:beam) {
        walk.a_wait_leads_to_the_partner(run, machine.cycle, id)
      }
    }

    if machine.activity[id].since != machine.cycle
        and processor.partner_for(machine.instruction(id), id) is some(partner) {
      trails.edit_two(id, partner, (own, other) => own.copy_from(other))
    }
  }
}

// Charges the cycle that's about to run. No walk goes back past a `put beam`.
fn charge(
  edit trails: [Trail],
  machine: Machine,
  movers: Mask,
  listing: Listing,
  run: ProofOnly<Run>,
) {
  proved require machine.is_in(run)
    and are_movers(movers, run, machine.cycle)
    and trails.size == grid.count
  proved require every id in 0..grid.count {
    is_handed_over(trails[id], listing, run, machine.cycle, id)
  }

  claim trails.size == grid.count
  claim every id in 0..grid.count {
    is_up_to_date(trails[id], listing, run, machine.cycle + 1, id)
  }

  var remaining = movers
  while remaining != 0 {
    invariant remaining <= grid.everyone and trails.size == grid.count
    invariant every other in 0..grid.count {
      if grid.has(remaining, other) {
        grid.has(movers, other)
          and is_handed_over(trails[other], listing, run, machine.cycle, other)
      } else {
        is_up_to_date(trails[other], listing, run, machine.cycle + 1, other)
      }
    }

    id = grid.pop(edit remaining)
    proof walk.a_mover_waits_for_nobody(run, machine.cycle, id)
    if machine.instruction(id) == :put(:beam) {
      trails[id].fill(0)
    } else {
      trails[id][listing.index_of(id, machine.processors[id].address)] += 1
    }
  }
}
