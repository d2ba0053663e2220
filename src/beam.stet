// The beam, which sweeps the screen on its own schedule and never waits.
import ./echo { is_regular }
import ./grid
import ./ideal { Run }
import ./machine { Machine }
import ./picture { Picture, Timing }
import ./pixel { Pixel, late }
import ./remainders
import ./replay { Painter, Progress, Replayer }
import ./screen { Screen }
import ./snapshot { Snapshot }
import ./tracer { Tracer }

// A row of this many pixels is worth searching for repeats inside it.
const wide_row = 256

// Returns the cycle on which the beam needs a pixel.
pub fn due_cycle(timing: Timing, width: Size, position: Size) -> Int {
  claim every run: Run {
    if run.timing == timing and run.width == width { result == run.due(position) }
  }

  timing.lead + position * timing.pace + position / width * timing.blank
}

pub fn last_cycle(target: Picture) -> Int {
  claim every run: Run {
    if run.timing == target.timing and run.width == target.width {
      result == run.due(target.height * target.width - 1)
    }
  }

  due_cycle(target.timing, target.width, target.height * target.width - 1)
}

// Returns how many pixels are due before this cycle.
pub fn pixels_before(timing: Timing, width: Size, cycle: Int) -> Size {
  require width > 0, cycle >= 0
  claim every run: Run {
    if run.timing == timing and run.width == width { run.start(result) <= cycle <= run.due(result) }
  }

  if cycle <= timing.lead { return 0 }
  (elapsed, row_cycles) = (cycle - timing.lead, width * timing.pace + timing.blank)
  (rows, columns) = (elapsed / row_cycles, min((elapsed % row_cycles).ceil_div(timing.pace), width))
  rows * width + columns
}

// Runs a new machine for a frame's first `size` pixels, and ends with the last one's cycle.
pub fn sweep(edit machine: Machine, timing: Timing, width: Size, size: Size) -> Screen {
  spec ideal_run = Run { slots: old machine.slots, timing, width }
  require machine.cycle == 0, width > 0
  proved require machine.is_in(ideal_run)
  claim result.size == size

  // However they were drawn, the pixels are those that the beam finds on their cycles, and the
  // registers and counts are left as if every processor had been looked at on every cycle.
  claim every position in 0..result.size { result.pixels[position] == ideal_run.pixel(position) }
  claim machine.is_in(ideal_run) and machine.cycle == ideal_run.start(size)

  run: ProofOnly<Run> = proof_only(ideal_run)
  var frame = Progress { state: Snapshot.of(machine), screen: Screen.new() }
  if size == 0 { return frame.screen }

  // The first pixel has a timing of its own, and so does each row's first if there's a blank.
  tracer = Tracer.new(row_size: if timing.blank == 0 { size } else { width }, run)
  var beam = Beam { machine, tracer, timing, width }, pixels = Replayer.new(step: 1)
  beam.draw(edit frame, 1, run)
  if timing.blank == 0 {
    proof pixels_are_regular(run, 0, size)
    pixels.cover(edit frame, size, edit beam, run)
  } else {
    var rows = Rows { beam, pixels }, replayer = Replayer.new(step: width)
    rows.finish(edit frame, min(size, width), run)
    proof remainders.splits(size / width, 0, width)
    if size >= width {
      replayer.cover(edit frame, size / width * width, edit rows, run)
    }

    if frame.screen.size < size {
      rows.beam.draw(edit frame, 1, run)
      rows.finish(edit frame, size, run)
    }
  }

  frame.state.restore(edit machine)
  frame.screen
}

// So are all but the first of a row, or of a frame that has no blanks.
proof fn pixels_are_regular(run: Run, first: Int, end: Int) {
  require 0 <= first < end,
    run.timing.blank == 0 or (first % run.width == 0 and end <= first + run.width)
  claim is_regular(run, 1, first + 1, end)
}

// Draws whole rows, and replays what repeats inside the wide ones.
type Rows { beam: Beam, pixels: Replayer }

spec fn Rows.is_for(self, run: Run) -> Bool {
  @beam.is_for(run) and @pixels.is_for(run) and @pixels.step == 1
}

Rows is Painter {
  spec fn can_paint(self, run: Run, step: Size) -> Bool { @is_for(run) and step == run.width }

  fn paint(
    edit self,
    edit frame: Progress,
    count: Size,
    run: ProofOnly<Run>,
    _step: ProofOnly<Size>,
  ) {
    if @beam.width < wide_row { return @beam.draw(edit frame, count, run) }

    proof echo.regular_pixels_are_whole_steps(
      run,
      run.width,
      frame.screen.size,
      frame.screen.size + count,
    )
    for row in 0..count / @beam.width {
      invariant frame.screen.size == old frame.screen.size + row * run.width

      @beam.draw(edit frame, 1, run)
      @finish(edit frame, frame.screen.size + @beam.width - 1, run)
    }
  }
}

// Takes a row that has its first pixel on to the pixel `end`.
fn Rows.finish(edit self, edit frame: Progress, end: Size, run: ProofOnly<Run>) {
  proved require @is_for(run) and frame.is_in(run)
  proved require frame.screen.size > 0 and (frame.screen.size - 1) % run.width == 0
  proved require frame.screen.size <= end < frame.screen.size + run.width
  claim @is_for(run) and frame.is_in(run) and frame.screen.size == end

  @pixels.cover(edit frame, end, edit @beam, run)
}

type Beam {
  machine: Machine,
  tracer: Tracer,
  timing: Timing,
  width: Size,
  untraced: Size = 1,  // how many more pixels to draw a cycle at a time
}

spec fn Beam.is_for(self, run: Run) -> Bool {
  @machine.slots == run.slots
    and @timing == run.timing
    and @width == run.width
    and @tracer.is_for(run)
}

Beam is Painter {
  spec fn can_paint(self, run: Run, _step: Size) -> Bool { @is_for(run) }

  fn paint(
    edit self,
    edit frame: Progress,
    count: Size,
    run: ProofOnly<Run>,
    _step: ProofOnly<Size>,
  ) {
    @draw(edit frame, count, run)
  }
}

fn Beam.draw(edit self, edit frame: Progress, count: Size, run: ProofOnly<Run>) {
  proved require @is_for(run) and frame.is_in(run)

  // No trace has the first pixel's timing.
  proved require frame.screen.size > 0 or (@untraced > 0 and count > 0)
  claim @is_for(run) and frame.is_in(run) and frame.screen.size == old frame.screen.size + count

  end = frame.screen.size + count
  loop {
    slow = min(@untraced, end - frame.screen.size)
    if slow > 0 { @draw_by_cycles(edit frame, slow, run) }
    @untraced -= slow

    @tracer.follow(edit frame, end, run)
    if frame.screen.size == end { return }
    due = due_cycle(@timing, @width, frame.screen.size)
    @untraced = @tracer.learn(edit @machine, frame, due, run)
  }
}

fn Beam.draw_by_cycles(edit self, edit frame: Progress, count: Size, run: ProofOnly<Run>) {
  require count > 0
  proved require @is_for(run) and frame.is_in(run)
  claim @is_for(run) and frame.is_in(run) and frame.screen.size == old frame.screen.size + count

  frame.state.restore(edit @machine)
  for position in frame.screen.size..frame.screen.size + count {
    invariant @machine.is_in(run)
      and @machine.cycle == run.start(position)
      and frame.screen.size == position
    invariant every at in 0..position { frame.screen.pixels[at] == run.pixel(at) }

    proof ideal.the_beam_comes_once(run, position)
    @machine.run_until(due_cycle(@timing, @width, position))
    frame.screen.extend([take_pixel(edit @machine)])
  }

  frame.state = Snapshot.of(@machine)
}

// The beam has four wires, so the color is the value's low four bits.
pub fn take_pixel(edit machine: Machine) -> Pixel {
  claim machine.cycle == old machine.cycle + 1
  claim every run: Run {
    if (old machine).is_in(run) and run.has_beam(old machine.cycle) { machine.is_in(run) }
  }

  claim (result == late) == ((old machine).instruction(grid.corner) != :put(:beam))
  claim if result != late { result == (old machine).processors[grid.corner].a % 16 }

  value = machine.meet_beam() else return late
  value % pixel.color_count
}
