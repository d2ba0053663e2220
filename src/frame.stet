// Runs one frame, and judges it against the target.
import ./assembler { Programs }
import ./beam
import ./ideal { Run }
import ./judge { Score }
import ./machine { Machine }
import ./palette { Palette }
import ./picture { Picture }
import ./pixel { late }
import ./screen { Screen }

// A finished frame, which the report and --why are both worked out from.
pub type Frame {
  pub readonly programs: Programs,
  pub readonly target: Picture,
  pub readonly screen: Screen,
  pub readonly machine: Machine,  // as the frame left it
  pub readonly score: Score,
  pub readonly model: ProofOnly<Run>,
}
  // Its pixels, its score and its last state are all the ideal machine's.
  claim @model.is_of(@programs, @target)
  claim @screen.pixels == @model.picture(@target.height * @target.width)
  claim @score.is_of(@screen.pixels, @target)
  claim @machine.is_in(@model) and @machine.cycle == @model.start(@target.height * @target.width)

pub fn run(programs: Programs, take target: Picture) -> Frame {
  spec size = (old target).height * (old target).width
  require target.width > 0
  claim result.programs == programs
  claim result.model.is_of(programs, target) and result.screen.size == size
  claim result.model.slots == Machine.new(programs).slots
  claim every position in 0..size {
    result.screen.pixels[position] == result.model.pixel(position)
  }

  claim result.target.width == target.width and result.target.pixels() == target.pixels()
  claim result.target.height == target.height and result.target.timing == target.timing

  // Programs pass just if the ideal machine has every pixel on time, and in the target's color.
  claim result.score.is_match() == every position in 0..size {
    result.model.pixel(position) != late and result.model.pixel(position) == target.pixel(position)
  }

  claim match result.score.late.first {
    none => every position in 0..size { result.model.pixel(position) != late }
    some(miss) => miss.position < size
      and result.model.pixel(miss.position) == late
      and every position in 0..miss.position { result.model.pixel(position) != late }
  }

  var machine = Machine.new(programs)
  model: ProofOnly<Run> =
    proof_only(Run { slots: machine.slots, timing: target.timing, width: target.width })
  screen = beam.sweep(edit machine, target.timing, target.width, target.height * target.width)
  score = judge.score(screen, target)

  Frame { programs, target, screen, machine, score, model }
}

// Whether there's a late pixel, and none after it is on time.
pub fn Frame.stays_late(self) -> Bool {
  spec size = @target.height * @target.width
  claim if @score.late.first is some(miss) {
    miss.position < size
      and @model.pixel(miss.position) == late
      and result == every position in miss.position..size { @model.pixel(position) == late }
  }

  first = @score.late.first else return false
  proof judge.a_full_count_leaves_no_gap(
    :late,
    @screen.pixels,
    @target.pixels(),
    first.position,
    size,
  )
  first.position + @score.late.count == @target.height * @target.width
}

// A palette changes neither what's drawn nor what's wanted, and so not which pixels are right,
// wrong or late. This is only here to be proved, and covers the runs that finish.
pub fn colors_are_only_looks(
  programs: Programs,
  target: Picture,
  palette: Palette,
) -> ProofOnly<Bool> {
  require target.width > 0
  claim result

  painted = Picture { ..target, palette }
  (first, second) = (run(programs, target), run(programs, painted))
  proof_only(
    first.screen.pixels == second.screen.pixels
      and first.target.pixels() == second.target.pixels()
      and first.score.is_match() == second.score.is_match()
  )
}
