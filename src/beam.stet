// The beam, which sweeps the screen on its own schedule and never waits.
import ./grid
import ./ideal { Run }
import ./machine { Machine }
import ./picture { Timing }
import ./pixel { Pixel, late }
import ./replay { Progress, Replayer }
import ./screen { Screen }
import ./snapshot { Snapshot }
import ./tracer { Tracer }

// A row of this many pixels is worth searching for repeats inside it.
const wide_row = 256

// Returns the cycle on which the beam needs a pixel.
pub fn due_cycle(timing: Timing, width: Size, column: Size, row: Size) -> Int {
  timing.lead + row * (width * timing.pace + timing.blank) + column * timing.pace
}

// Runs a new machine for one frame, which ends with the last pixel's cycle.
pub fn sweep(edit machine: Machine, timing: Timing, width: Size, height: Size) -> Screen {
  require machine.cycle == 0, width > 0
  tested claim result.size == height * width
  tested claim if height > 0 {
    machine.cycle
      == timing.lead + (height * width - 1) * timing.pace + (height - 1) * timing.blank + 1
  }

  var frame = Progress { state: Snapshot.of(machine), screen: Screen.new() }
  if height == 0 { return frame.screen }

  run: ProofOnly<Run> = proof_only(Run { slots: machine.slots, timing, width })

  // The first pixel has a timing of its own, and so does each row's first if there's a blank.
  tracer = Tracer.new(row_size: if timing.blank == 0 { width * height } else { width }, run)
  var beam = Beam { machine, tracer, timing, width, run }, pixels = Replayer.new(step: 1)
  beam.draw(edit frame, 1)
  if timing.blank == 0 {
    pixels.cover(edit frame, width * height, (edit same, count) => beam.draw(edit same, count))
  } else {
    beam.finish_row(edit frame, edit pixels)
    var rows = Replayer.new(step: width)
    rows.cover(edit frame, width * height, (edit same, count) => {
      beam.draw_rows(edit same, count, edit pixels)
    })
  }

  frame.state.restore(edit machine)
  frame.screen
}

type Beam {
  machine: Machine,
  tracer: Tracer,
  timing: Timing,
  width: Size,
  run: ProofOnly<Run>,
  untraced: Size = 1,  // how many more pixels to draw a cycle at a time
}

fn Beam.draw_rows(edit self, edit frame: Progress, count: Size, edit pixels: Replayer) {
  if @width < wide_row { return @draw(edit frame, count) }
  for _ in 0..count / @width {
    @draw(edit frame, 1)
    @finish_row(edit frame, edit pixels)
  }
}

fn Beam.finish_row(edit self, edit frame: Progress, edit pixels: Replayer) {
  end = frame.screen.size + @width - 1
  pixels.cover(edit frame, end, (edit same, count) => @draw(edit same, count))
}

fn Beam.draw(edit self, edit frame: Progress, count: Size) {
  end = frame.screen.size + count
  loop {
    slow = min(@untraced, end - frame.screen.size)
    if slow > 0 { @draw_by_cycles(edit frame, slow) }
    @untraced -= slow

    @tracer.follow(edit frame, end, @run)
    if frame.screen.size == end { return }
    @untraced = @tracer.learn(edit @machine, frame, @due(frame.screen.size), @run)
  }
}

fn Beam.due(self, position: Size) -> Int {
  due_cycle(@timing, @width, position % @width, position / @width)
}

fn Beam.draw_by_cycles(edit self, edit frame: Progress, count: Size) {
  require count > 0
  claim frame.screen.size == old frame.screen.size + count
  claim frame.state.tally.cycles == @due(frame.screen.size - 1) + 1

  frame.state.restore(edit @machine)
  for position in frame.screen.size..frame.screen.size + count {
    @machine.run_until(@due(position))

    // The beam is on time for every pixel, whatever the programs have done.
    prove @machine.cycle
      == @timing.lead + position * @timing.pace + position / @width * @timing.blank
    frame.screen.extend([take_pixel(edit @machine)])
  }

  frame.state = Snapshot.of(@machine)
}

// The beam has four wires, so the color is the value's low four bits.
fn take_pixel(edit machine: Machine) -> Pixel {
  claim machine.cycle == old machine.cycle + 1
  claim (result == late) == ((old machine).instruction(grid.corner) != :put(:beam))
  claim if result != late { result == (old machine).processors[grid.corner].a % 16 }

  value = machine.meet_beam() else return late
  value % pixel.color_count
}
