// What the trails and the answer have to be, in terms of the walk that defines them.
part of blame

spec fn is_offering(run: Run, cycle: Int) -> Bool {
  run.state(cycle).instruction(grid.corner) == :put(:beam)
}

proof fn an_offer_waits_for_the_beam(run: Run, from: Int, until: Int) {
  require 0 <= from <= until, run.is_beam_away(from, until)
  decreases until
  claim is_offering(run, until) or every cycle in from..until { not is_offering(run, cycle) }

  if from < until { an_offer_waits_for_the_beam(run, from, until - 1) }
}

proof fn late_pixels_mean_no_offer(run: Run, first: Int, end: Int) {
  require 0 <= first < end
  decreases end
  claim run.due(first) < run.start(end)
  claim (every position in first..end { run.pixel(position) == late })
    == every cycle in run.due(first)..run.start(end) { not is_offering(run, cycle) }

  if first < end - 1 {
    late_pixels_mean_no_offer(run, first, end - 1)
    ideal.the_beam_comes_once(run, end - 1)
    an_offer_waits_for_the_beam(run, run.start(end - 1), run.due(end - 1))
  }
}

// The corner's waits end, and not at a processor that has stopped.
spec fn can_go_on(state: State) -> Bool {
  end = end_of_waits(state, grid.corner)
  walk.awaited_by(state, end) is none and state.instruction(end) != :halt
}

// Takes the cycle just after the frame.
pub spec fn Delay.is_right(self, listing: Listing, run: Run, frame_end: Int) -> Bool {
  end = @ready else frame_end
  @due < end <= frame_end
    and (every cycle in @due + 1..end { not is_offering(run, cycle) })
    and (@ready is not none) == is_offering(run, end)
    and @cause.is_right(listing, run, end)
}

// It's what has held up the corner, as this cycle begins.
spec fn Cause.is_right(self, listing: Listing, run: Run, cycle: Int) -> Bool {
  state = run.state(cycle)
  (end, charged) = (end_of_waits(state, grid.corner), back_from(run, cycle - 1, grid.corner))
  match self {
    :deadlock => deadlock.waits_go_round(state, grid.corner)
    :stopped(id) => id == end and state.instruction(id) == :halt
    :work(charges) => can_go_on(state)
      and charges.first_cycle == cycle - charged.size
      and charges.last_cycle == cycle - 1
      and is_tally(charges.counts, listing, charged)
      and every each in charged { each.is_fair(run) }
  }
}

spec fn is_tally(counts: [Int], listing: Listing, charged: [Charge]) -> Bool {
  opaque

  counts.size == listing.entries.size
    and counts.sum() == charged.size
    and every index in 0..counts.size {
      counts[index] == charged.count(each => listing.index_of(each.id, each.address) == index)
    }
}

// As this cycle begins, it counts the walk from that processor's latest move.
spec fn is_up_to_date(trail: [Int], listing: Listing, run: Run, cycle: Int, id: Id) -> Bool {
  is_tally(trail, listing, back_from(run, run.since(cycle, id) - 1, id))
}

spec fn are_up_to_date(trails: [Trail], listing: Listing, run: Run, machine: Machine) -> Bool {
  trails.size == grid.count
    and every id in 0..grid.count { is_up_to_date(trails[id], listing, run, machine.cycle, id) }
}

// If that processor is about to be charged for this cycle, it counts the rest of that walk.
spec fn is_handed_over(trail: [Int], listing: Listing, run: Run, cycle: Int, id: Id) -> Bool {
  if run.moves(cycle, id) and run.state(cycle).instruction(id) != :put(:beam) {
    is_tally(trail, listing, back_from(run, cycle - 1, id))
  } else {
    is_up_to_date(trail, listing, run, cycle, id)
  }
}

spec fn are_movers(movers: Mask, run: Run, cycle: Int) -> Bool {
  movers <= grid.everyone
    and every id in 0..grid.count { grid.has(movers, id) == run.moves(cycle, id) }
}
