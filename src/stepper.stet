// Goes through a frame a cycle at a time, from any cycle on, for those who want to watch it.
import ./assembler { Programs }
import ./beam
import ./grid { Mask }
import ./machine { Machine }
import ./picture { Picture, Timing }
import ./pixel { Pixel }

pub type Stepper {
  pub readonly machine: Machine,
  pub readonly position: Size,  // the next pixel
  due: Int,                     // and its cycle
  timing: Timing,
  width: Size,
}

// Starts as this cycle begins. It gets there by the shortcuts that a whole frame takes.
pub fn Stepper.at(programs: Programs, target: Picture, cycle: Int) -> Stepper {
  require target.width > 0, cycle >= 0

  (timing, width) = (target.timing, target.width)
  position = beam.pixels_before(timing, width, cycle)
  var machine = Machine.new(programs)
  _ = beam.sweep(edit machine, timing, width, position)
  machine.run_until(cycle)
  due = beam.due_cycle(timing, width, position % width, position / width)
  Stepper { machine, position, due, timing, width }
}

pub fn Stepper.has_beam(self) -> Bool { @machine.cycle == @due }

// If nobody can move, goes on to the beam's next cycle. Returns those who can move then.
pub fn Stepper.skip_idle_cycles(edit self) -> Mask {
  movers = @machine.ready(@has_beam())
  if movers != 0 { return movers }
  @machine.run_until(@due)
  @machine.ready(with_beam: true)
}

// Runs one cycle, and returns its pixel, if it has one.
pub fn Stepper.step(edit self) -> Pixel? {
  if not @has_beam() {
    @machine.run_until(@machine.cycle + 1)
    return none
  }

  @position += 1
  @due = beam.due_cycle(@timing, @width, @position % @width, @position / @width)
  beam.take_pixel(edit @machine)
}
