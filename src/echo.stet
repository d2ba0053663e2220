// Why a run repeats itself, which is what replays and traces rest on. It's all proof.
import ./grid { Mask }
import ./ideal { Run }
import ./remainders
import ./rules
import ./snapshot { Tally }

pub spec fn same_addresses(run: Run, one: Int, other: Int) -> Bool {
  every id in 0..grid.count {
    run.processors(one)[id].address == run.processors(other)[id].address
  }
}

pub proof fn addresses_decide_who_moves(run: Run, one: Int, other: Int) {
  require same_addresses(run, one, other), run.has_beam(one) == run.has_beam(other)
  claim every id in 0..grid.count { run.moves(one, id) == run.moves(other, id) }
}

// Two stretches of this many cycles go through the same addresses, and meet the beam alike.
pub spec fn in_step(run: Run, one: Int, other: Int, cycles: Int) -> Bool {
  opaque

  claim if result { same_addresses(run, one + cycles, other + cycles) }

  same_addresses(run, one + cycles, other + cycles)
    and (cycles <= 0
      or (in_step(run, one, other, cycles - 1)
        and run.has_beam(one + cycles - 1) == run.has_beam(other + cycles - 1)))
}

proof fn the_same_work_is_done(run: Run, one: Int, other: Int, cycles: Int) {
  require one >= 0, other >= 0, cycles >= 0, in_step(run, one, other, cycles)
  decreases cycles
  claim every id in 0..grid.count {
    work = run.worked(one + cycles, id) - run.worked(one, id)
    run.worked(other + cycles, id) - run.worked(other, id) == work
      and (work == 0 or run.since(one + cycles, id) - one == run.since(other + cycles, id) - other)
  }

  if cycles > 0 {
    the_same_work_is_done(run, one, other, cycles - 1)
    addresses_decide_who_moves(run, one + cycles - 1, other + cycles - 1)
  }
}

pub proof fn the_tally_is_the_same(run: Run, one: Int, other: Int, tally: Tally) {
  require other >= 0, tally.is_from(run, one), in_step(run, one, other, tally.cycles)
  claim tally.is_from(run, other)

  the_same_work_is_done(run, one, other, tally.cycles)
}

// The beam keeps the same time for this many pixels, from either position.
pub spec fn same_gaps(run: Run, one: Int, other: Int, size: Int) -> Bool {
  opaque

  size <= 0
    or (same_gaps(run, one, other, size - 1)
      and run.gap(one + size - 1) == run.gap(other + size - 1))
}

spec fn same_beam(run: Run, one: Int, other: Int, cycles: Int) -> Bool {
  opaque

  cycles <= 0
    or (same_beam(run, one, other, cycles - 1)
      and run.has_beam(one + cycles - 1) == run.has_beam(other + cycles - 1))
}

// Two cycles find everybody at the same address, and these processors with the same registers.
pub spec fn are_alike(run: Run, one: Int, other: Int, movers: Mask) -> Bool {
  same_addresses(run, one, other) and every id in 0..grid.count {
    if grid.has(movers, id) { run.processors(one)[id] == run.processors(other)[id] }
  }
}

spec fn only_these_move(run: Run, from: Int, until: Int, movers: Mask) -> Bool {
  every id in 0..grid.count {
    grid.has(movers, id) or run.worked(until, id) == run.worked(from, id)
  }
}

// The second stretch has gone as the first did, and has left the other processors alone.
pub spec fn has_echoed(run: Run, one: Int, other: Int, cycles: Int, movers: Mask) -> Bool {
  in_step(run, one, other, cycles)
    and are_alike(run, one + cycles, other + cycles, movers)
    and every id in 0..grid.count {
      grid.has(movers, id) or run.processors(other + cycles)[id] == run.processors(other)[id]
    }
}

// A processor only hears from one that moves with it, so those who stay blocked have no say.
proof fn a_cycle_echoes(run: Run, one: Int, other: Int, cycles: Int, movers: Mask) {
  spec here = one + cycles
  spec there = other + cycles

  require one >= 0, other >= 0, cycles >= 0, has_echoed(run, one, other, cycles, movers)
  require run.has_beam(here) == run.has_beam(there)
  require every id in 0..grid.count {
    if run.moves(here, id) { grid.has(movers, id) }
  }

  claim has_echoed(run, one, other, cycles + 1, movers)

  addresses_decide_who_moves(run, here, there)
  prove every id in 0..grid.count {
    if run.moves(here, id) { run.state(here).moved(id) == run.state(there).moved(id) }
  } by {
    rules.a_sender_moves_with_its_receiver(run.state(here), run.has_beam(here), id)
  }

  ideal.next_cycle(run, here)
  ideal.next_cycle(run, there)
}

// The first `cycles` of a stretch that's `length` long.
proof fn cycles_echo(run: Run, one: Int, other: Int, cycles: Int, length: Int, movers: Mask) {
  require one >= 0, other >= 0, 0 <= cycles <= length, are_alike(run, one, other, movers)
  require same_beam(run, one, other, cycles), only_these_move(run, one, one + length, movers)
  decreases cycles
  claim has_echoed(run, one, other, cycles, movers)

  if cycles > 0 {
    cycles_echo(run, one, other, cycles - 1, length, movers)
    a_cycle_echoes(run, one, other, cycles - 1, movers)
  }
}

proof fn the_beam_echoes(run: Run, one: Int, other: Int, size: Int) {
  spec cycles = run.start(one + size) - run.start(one)

  require one >= 0, other >= 0, size >= 0, same_gaps(run, one, other, size)
  decreases size

  claim cycles >= 0 and run.start(other + size) == run.start(other) + cycles
  claim same_beam(run, run.start(one), run.start(other), cycles)

  if size > 0 {
    the_beam_echoes(run, one, other, size - 1)
    ideal.the_beam_comes_once(run, one + size - 1)
    ideal.the_beam_comes_once(run, other + size - 1)
  }
}

// The first `done` pixels of a leg that has `size`.
proof fn pixels_echo(run: Run, one: Int, other: Int, done: Int, size: Int, movers: Mask) {
  require one >= 0, other >= 0, 0 <= done <= size, same_gaps(run, one, other, done)
  require are_alike(run, run.start(one), run.start(other), movers)
  require only_these_move(run, run.start(one), run.start(one + size), movers)
  decreases done
  claim every at in 0..done { run.pixel(other + at) == run.pixel(one + at) }

  if done > 0 {
    pixels_echo(run, one, other, done - 1, size, movers)
    the_beam_echoes(run, one, other, done)
    due = run.due(one + done - 1)
    from = run.start(one)
    ideal.the_beam_comes_once(run, one + done - 1)
    ideal.pixels_come_in_order(run, one + done, one + size)
    cycles_echo(run, from, run.start(other), due - from, run.start(one + size) - from, movers)

    // If the corner offers a value then it moves, so its registers are among those that agree.
    ideal.time_goes_on(run, from, due)
    ideal.next_cycle(run, due)
    ideal.time_goes_on(run, due + 1, run.start(one + size))
    prove run.pixel(other + done - 1) == run.pixel(one + done - 1)
  }
}

// A leg goes the same way again from wherever its movers' registers and all addresses are the same.
pub proof fn a_leg_echoes(run: Run, one: Int, other: Int, size: Int, tally: Tally, movers: Mask) {
  require one >= 0, other >= 0, size >= 0, same_gaps(run, one, other, size)
  require tally.is_from(run, run.start(one)), run.start(one + size) == run.start(one) + tally.cycles
  require every id in 0..grid.count {
    if grid.has(tally.movers, id) { grid.has(movers, id) }
  }

  require are_alike(run, run.start(one), run.start(other), movers)
  claim run.start(other + size) == run.start(other) + tally.cycles
  claim tally.is_from(run, run.start(other))
  claim has_echoed(run, run.start(one), run.start(other), tally.cycles, movers)
  claim every at in 0..size { run.pixel(other + at) == run.pixel(one + at) }

  the_beam_echoes(run, one, other, size)
  cycles_echo(run, run.start(one), run.start(other), tally.cycles, tally.cycles, movers)
  the_tally_is_the_same(run, run.start(one), run.start(other), tally)
  pixels_echo(run, one, other, size, size, movers)
}

// These pixels are whole steps, in each of which the beam keeps the same time. So they're either
// whole rows, or have no blank before any of them.
pub spec fn is_regular(run: Run, step: Int, from: Int, until: Int) -> Bool {
  opaque

  step > 0
    and 0 < from <= until
    and from % step == 0
    and until % step == 0
    and (step == run.width
      or every position in from..until { run.gap(position) == run.timing.pace - 1 })
}

pub proof fn regular_gaps_are_the_same(
  run: Run,
  step: Int,
  one: Int,
  one_end: Int,
  other: Int,
  other_end: Int,
  size: Int,
) {
  require is_regular(run, step, one, one_end), is_regular(run, step, other, other_end)
  require one + size <= one_end, other + size <= other_end
  decreases size
  claim same_gaps(run, one, other, size)

  if size > 0 {
    regular_gaps_are_the_same(run, step, one, one_end, other, other_end, size - 1)
    ideal.gaps_are_the_pace_and_blank(run, one + size - 1)
    remainders.whole_rounds_change_nothing(one, size - 1, step)
    remainders.whole_rounds_change_nothing(other, size - 1, step)
  }
}

pub proof fn regular_pixels_split(run: Run, step: Int, from: Int, size: Int, until: Int) {
  require is_regular(run, step, from, until),
    0 <= size <= until - from,
    step > 0 and size % step == 0
  claim is_regular(run, step, from, from + size) and is_regular(run, step, from + size, until)
}

// Once the whole grid has come round to where it was, it goes round again and again.
pub proof fn laps_echo(
  run: Run,
  step: Int,
  first: Int,
  size: Int,
  laps: Int,
  end: Int,
  tally: Tally,
) {
  spec second = first + size
  spec last = second + laps * size

  require size > 0, laps >= 0, last <= end
  require is_regular(run, step, first, end), is_regular(run, step, second, end)
  require tally.is_from(run, run.start(first)), run.start(second) == run.start(first) + tally.cycles
  require run.processors(run.start(second)) == run.processors(run.start(first))
  decreases laps

  claim is_regular(run, step, last, end)
  claim run.start(last) == run.start(second) + laps * tally.cycles
  claim run.processors(run.start(last)) == run.processors(run.start(first))
  claim tally.comes_round(run, run.start(second), laps)
  claim every at in second..last { run.pixel(at) == run.pixel(first + (at - second) % size) }

  if laps > 0 {
    laps_echo(run, step, first, size, laps - 1, end, tally)
    regular_gaps_are_the_same(run, step, first, end, last - size, end, size)
    a_leg_echoes(run, first, last - size, size, tally, grid.everyone)
  }
}

pub proof fn regular_pixels_are_whole_steps(run: Run, step: Int, from: Int, until: Int) {
  require is_regular(run, step, from, until)
  claim step > 0 and 0 < from <= until and (until - from) % step == 0
  claim from == until or from + step <= until
}
