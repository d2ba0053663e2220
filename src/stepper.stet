// Goes through a frame a cycle at a time, from any cycle on, for those who want to watch it.
import ./assembler { Programs }
import ./beam
import ./grid { Mask }
import ./ideal { Run, Width }
import ./machine { Machine }
import ./picture { Picture, Timing }
import ./pixel { Pixel }

pub type Stepper {
  pub readonly machine: Machine,
  pub readonly position: Size,  // the next pixel
  due: Int,                     // and its cycle
  timing: Timing,
  width: Width,
  pub readonly model: ProofOnly<Run>,
}
  claim @machine.is_in(@model) and @model.timing == @timing and @model.width == @width
  claim @model.start(@position) <= @machine.cycle <= @due and @due == @model.due(@position)

// Starts as this cycle begins. It gets there by the shortcuts that a whole frame takes.
pub fn Stepper.at(programs: Programs, target: Picture, cycle: Int) -> Stepper {
  require target.width > 0, cycle >= 0
  claim result.model.is_of(programs, target) and result.machine.cycle == cycle

  (timing, width) = (target.timing, target.width)
  position = beam.pixels_before(timing, width, cycle)
  var machine = Machine.new(programs)
  model: ProofOnly<Run> = proof_only(Run { slots: machine.slots, timing, width })
  _ = beam.sweep(edit machine, timing, width, position)
  proof ideal.the_beam_comes_once(model, position)
  machine.run_until(cycle)
  due = beam.due_cycle(timing, width, position)
  Stepper { machine, position, due, timing, width, model }
}

pub fn Stepper.has_beam(self) -> Bool {
  claim result == @model.has_beam(@machine.cycle)

  proof ideal.the_beam_comes_once(@model, @position)
  @machine.cycle == @due
}

// If nobody can move, goes on to the beam's next cycle. Returns those who can move then.
pub fn Stepper.skip_idle_cycles(edit self) -> Mask {
  claim @model == old @model and @position == old @position
  claim @machine.cycle >= old @machine.cycle
    and @model.is_beam_away(old @machine.cycle, @machine.cycle)
  claim every id in 0..grid.count { @machine.activity[id] == (old @machine).activity[id] }
  claim every cycle in old @machine.cycle..@machine.cycle + 1 {
    @model.processors(cycle) == old @machine.processors
  }

  claim result <= grid.everyone
  claim every id in 0..grid.count { grid.has(result, id) == @model.moves(@machine.cycle, id) }

  proof ideal.the_beam_comes_once(@model, @position)
  movers = @machine.ready(@has_beam())
  if movers != 0 { return movers }

  proof ideal.stays_still(@model, @machine.cycle, @due)
  @machine.run_until(@due)
  @machine.ready(with_beam: true)
}

// Runs one cycle, and returns its pixel, if it has one.
pub fn Stepper.step(edit self) -> Pixel? {
  claim @model == old @model and @machine.cycle == old @machine.cycle + 1
  claim (result is not none) == @model.has_beam(old @machine.cycle)
  claim if result is some(drawn) {
    drawn == @model.pixel(old @position) and old @machine.cycle == @model.due(old @position)
  }

  proof ideal.the_beam_comes_once(@model, @position + 1)
  if not @has_beam() {
    @machine.run_until(@machine.cycle + 1)
    return none
  }

  @position += 1
  @due = beam.due_cycle(@timing, @width, @position)
  beam.take_pixel(edit @machine)
}
