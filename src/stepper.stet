// Goes through a frame a cycle at a time, from any cycle on, for those who want to watch it.
import ./assembler { Programs }
import ./beam
import ./grid { Mask }
import ./ideal { Run, Width }
import ./machine { Machine }
import ./picture { Picture, Timing }
import ./pixel { Pixel }

pub type Stepper {
  pub readonly machine: Machine,
  pub readonly position: Size,  // the next pixel
  due: Int,                     // and its cycle
  timing: Timing,
  width: Width,
}
  claim @machine.is_in(@run())
  claim @run().start(@position) <= @machine.cycle <= @due and @due == @run().due(@position)

pub spec fn Stepper.run(self) -> Run {
  Run { slots: @machine.slots, timing: @timing, width: @width }
}

// Starts as this cycle begins. It gets there by the shortcuts that a whole frame takes.
pub fn Stepper.at(programs: Programs, target: Picture, cycle: Int) -> Stepper {
  require target.width > 0, cycle >= 0
  claim result.run().is_of(programs, target) and result.machine.cycle == cycle

  (timing, width) = (target.timing, target.width)
  position = beam.pixels_before(timing, width, cycle)
  var machine = Machine.new(programs)
  _ = beam.sweep(edit machine, timing, width, position)
  proof ideal.the_beam_comes_once(Run { slots: machine.slots, timing, width }, position)
  machine.run_until(cycle)
  due = beam.due_cycle(timing, width, position % width, position / width)
  Stepper { machine, position, due, timing, width }
}

pub fn Stepper.has_beam(self) -> Bool {
  claim result == @run().has_beam(@machine.cycle)

  proof ideal.the_beam_comes_once(@run(), @position)
  @machine.cycle == @due
}

// If nobody can move, goes on to the beam's next cycle. Returns those who can move then.
pub fn Stepper.skip_idle_cycles(edit self) -> Mask {
  claim @run() == (old self).run() and @position == old @position
  claim @machine.cycle >= old @machine.cycle
  claim @machine.cycle == old @machine.cycle
    or every id in 0..grid.count { not (old @machine).state().can_move(id, with_beam: false) }

  claim result <= grid.everyone
  claim every id in 0..grid.count { grid.has(result, id) == @run().moves(@machine.cycle, id) }

  proof ideal.the_beam_comes_once(@run(), @position)
  movers = @machine.ready(@has_beam())
  if movers != 0 { return movers }
  @machine.run_until(@due)
  @machine.ready(with_beam: true)
}

// Runs one cycle, and returns its pixel, if it has one.
pub fn Stepper.step(edit self) -> Pixel? {
  claim @run() == (old self).run() and @machine.cycle == old @machine.cycle + 1
  claim (result is not none) == @run().has_beam(old @machine.cycle)
  claim if result is some(drawn) {
    drawn == @run().pixel(old @position) and old @machine.cycle == @run().due(old @position)
  }

  proof ideal.the_beam_comes_once(@run(), @position)
  proof ideal.the_beam_comes_once(@run(), @position + 1)
  if not @has_beam() {
    @machine.run_until(@machine.cycle + 1)
    return none
  }

  @position += 1
  @due = beam.due_cycle(@timing, @width, @position % @width, @position / @width)
  beam.take_pixel(edit @machine)
}
