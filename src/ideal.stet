// The ideal machine, which looks at every processor on every cycle, and takes no shortcuts. It's
// never run: the claims about a frame say that the real one gives its answers.
import ./assembler { Programs }
import ./code
import ./grid { Id }
import ./machine { Machine, Slots }
import ./picture { Picture, Timing }
import ./pixel { Pixel, late }
import ./processor { Processor }
import ./rules { Processors, State, follows }

pub type Width = Size where it > 0

// Some programs, started at cycle 0 under a beam. A position counts pixels from the top left.
pub spec data Run { slots: Slots, timing: Timing, width: Width }

// It runs these programs, under this picture's beam.
pub spec fn Run.is_of(self, programs: Programs, target: Picture) -> Bool {
  @timing == target.timing and @width == target.width and every id in 0..grid.count {
    every address in 0..code.capacity { @slots[id][address].is_at(programs[id], address) }
  }
}

// The cycle on which the beam comes to a pixel. The programs have no say in it.
pub spec fn Run.due(self, position: Int) -> Int {
  opaque

  @timing.lead + position * @timing.pace + position / @width * @timing.blank
}

pub spec fn Run.has_beam(self, cycle: Int) -> Bool {
  opaque

  any position in 0..cycle + 1 { @due(position) == cycle }
}

pub spec fn Run.is_beam_away(self, from: Int, until: Int) -> Bool {
  every cycle in from..until { not @has_beam(cycle) }
}

// The processors as a cycle begins.
pub spec fn Run.processors(self, cycle: Int) -> Processors {
  opaque

  if cycle <= 0 { return [Processor {}; grid.count] }
  State { slots: @slots, processors: @processors(cycle - 1) }.after(@has_beam(cycle - 1))
}

pub spec fn Run.state(self, cycle: Int) -> State {
  State { slots: @slots, processors: @processors(cycle) }
}

pub spec fn Run.moves(self, cycle: Int, id: Id) -> Bool {
  @state(cycle).can_move(id, @has_beam(cycle))
}

// How many instructions a processor has finished before this cycle.
pub spec fn Run.worked(self, cycle: Int, id: Id) -> Int {
  opaque

  if cycle <= 0 { 0 } else { @worked(cycle - 1, id) + Int(@moves(cycle - 1, id)) }
}

// The cycle on which it came to the instruction that it's at.
pub spec fn Run.since(self, cycle: Int, id: Id) -> Int {
  opaque

  if cycle <= 0 { 0 } else if @moves(cycle - 1, id) { cycle } else { @since(cycle - 1, id) }
}

// How many of the cycles before this one it spent neither moving nor halted.
pub spec fn Run.waited(self, cycle: Int, id: Id) -> Int {
  opaque

  if cycle <= 0 { return 0 }
  is_blocked = not @moves(cycle - 1, id) and @state(cycle - 1).instruction(id) != :halt
  @waited(cycle - 1, id) + Int(is_blocked)
}

// What the beam shows. It has four wires, so the color is the value's low four bits.
pub spec fn Run.pixel(self, position: Int) -> Pixel {
  opaque

  state = @state(@due(position))
  if state.instruction(grid.corner) == :put(:beam) {
    state.processors[grid.corner].a % 16
  } else {
    late
  }
}

pub spec fn Run.picture(self, size: Int) -> [Pixel] {
  range_list(0, size).map(position => @pixel(position))
}

// The first cycle after the pixel before this one.
pub spec fn Run.start(self, position: Int) -> Int {
  if position <= 0 { 0 } else { @due(position - 1) + 1 }
}

// How many cycles the beam is away for before this pixel.
pub spec fn Run.gap(self, position: Int) -> Int { @due(position) - @start(position) }

// Some programs and a picture have only one run that a machine can be in.
pub proof fn there_is_one_run(
  programs: Programs,
  target: Picture,
  one: Run,
  first: Machine,
  other: Run,
  second: Machine,
) {
  require one.is_of(programs, target), first.is_in(one)
  require other.is_of(programs, target), second.is_in(other)
  claim one == other
}

// The definitions above, for one cycle.
pub proof fn next_cycle(run: Run, cycle: Int) {
  require cycle >= 0
  claim every id in 0..grid.count {
    if run.moves(cycle, id) {
      run.processors(cycle + 1)[id] == run.state(cycle).moved(id)
        and run.worked(cycle + 1, id) == run.worked(cycle, id) + 1
        and run.since(cycle + 1, id) == cycle + 1
    } else {
      run.processors(cycle + 1)[id] == run.processors(cycle)[id]
        and run.worked(cycle + 1, id) == run.worked(cycle, id)
        and run.since(cycle + 1, id) == run.since(cycle, id)
    }
  }
}

// So all that's proved of one cycle, in rules.stet, is true of each cycle of a run.
pub proof fn goes_by_the_rules(run: Run, before: Machine, after: Machine) {
  require before.is_in(run)
  claim follows(before, after, run.has_beam(before.cycle))
    == (after.is_in(run) and after.cycle == before.cycle + 1)
}

// The corner only gives up a value on a pixel's cycle, and that pixel shows it. Any other is late.
pub proof fn each_color_was_put_once(run: Run, position: Int) {
  spec due = run.due(position)

  require position >= 0

  claim every cycle in run.start(position)..due {
    if run.state(cycle).instruction(grid.corner) == :put(:beam) {
      not run.moves(cycle, grid.corner)
    }
  }

  claim (run.pixel(position) != late)
    == (run.state(due).instruction(grid.corner) == :put(:beam) and run.moves(due, grid.corner))
}

pub proof fn stays_still(run: Run, from: Int, until: Int) {
  require 0 <= from <= until, run.is_beam_away(from, until)
  require every id in 0..grid.count { not run.state(from).can_move(id, with_beam: false) }
  decreases until - from
  claim run.processors(until) == run.processors(from)
  claim every id in 0..grid.count {
    run.worked(until, id) == run.worked(from, id) and run.since(until, id) == run.since(from, id)
  }

  if from < until { stays_still(run, from, until - 1) }
}

// A processor works or waits on every cycle until it halts, so its waits needn't be counted.
pub proof fn waits_are_the_rest(run: Run, cycle: Int, id: Id) {
  require cycle >= 0
  decreases cycle
  claim run.worked(cycle, id) + run.waited(cycle, id)
    == if run.state(cycle).instruction(id) == :halt { run.since(cycle, id) } else { cycle }

  if cycle > 0 { waits_are_the_rest(run, cycle - 1, id) }
}

pub proof fn time_goes_on(run: Run, from: Int, until: Int) {
  require 0 <= from <= until
  decreases until
  claim every id in 0..grid.count {
    0 <= run.since(from, id) <= from
      and if run.worked(until, id) == run.worked(from, id) {
        run.since(until, id) == run.since(from, id)
      } else {
        run.worked(until, id) > run.worked(from, id) and run.since(until, id) > from
      }
  }

  if until > 0 { time_goes_on(run, min(from, until - 1), until - 1) }
}

pub proof fn gaps_are_the_pace_and_blank(run: Run, position: Int) {
  require position > 0
  claim run.gap(position)
    == run.timing.pace - 1 + if position % run.width == 0 { run.timing.blank } else { 0 }
}

pub proof fn pixels_come_in_order(run: Run, earlier: Int, later: Int) {
  require 0 <= earlier <= later
  decreases later
  claim earlier <= run.start(earlier) <= run.due(earlier)
  claim run.start(earlier) <= run.start(later) and run.due(earlier) <= run.due(later)

  if later > 0 {
    pixels_come_in_order(run, min(earlier, later - 1), later - 1)
    pixels_come_in_order(run, later - 1, later - 1)
  }
}

pub proof fn the_beam_comes_once(run: Run, position: Int) {
  require position >= 0
  claim 0 <= run.start(position) <= run.due(position) and run.has_beam(run.due(position))
  claim run.is_beam_away(run.start(position), run.due(position))

  prove every other in 0..position { run.due(other) < run.start(position) }
}
