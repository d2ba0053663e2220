// Runs one frame, judges it against the target, and words what happened.
import ./assembler { Programs }
import ./beam
import ./deadlock
import ./display { Style }
import ./grid { Id }
import ./ideal { Run }
import ./judge { Miss, Score }
import ./machine { Machine }
import ./palette { Palette }
import ./picture { Picture }
import ./pixel { late }
import ./screen { Screen }
import ./window { Window }

const terminal_columns = 80

// A finished frame. Its text can be hundreds of megabytes, so it's only made as it's printed.
pub type Report {
  pub readonly is_match: Bool,
  pub readonly first_late: Miss?,
  pub readonly stays_late: Bool,  // there is one, and no pixel after it is on time
  screen: Screen,
  pub readonly machine: Machine,  // as the frame left it
  pub readonly target: Picture,
  findings: Text,  // all that goes below the pictures
  pub readonly model: ProofOnly<Run>,
}
  claim @machine.is_in(@model) and @machine.cycle == @model.start(@target.height * @target.width)
  claim if @first_late is some(miss) {
    (first, size) = (miss.position, @target.height * @target.width)
    @model.pixel(first) == late
      and @stays_late == every position in first..size { @model.pixel(position) == late }
  }

pub fn run(programs: Programs, take target: Picture) -> Report {
  spec size = (old target).height * (old target).width
  require target.width > 0
  claim result.model.is_of(programs, target) and result.screen.size == size
  claim result.model.slots == Machine.new(programs).slots
  claim every position in 0..size {
    result.screen.pixels[position] == result.model.pixel(position)
  }

  claim result.target.width == target.width and result.target.pixels() == target.pixels()
  claim result.target.height == target.height and result.target.timing == target.timing

  // Programs pass just if the ideal machine has every pixel on time, and in the target's color.
  claim result.is_match == every position in 0..size {
    result.model.pixel(position) != late and result.model.pixel(position) == target.pixel(position)
  }

  claim match result.first_late {
    none => every position in 0..size { result.model.pixel(position) != late }
    some(miss) => miss.position < size
      and result.model.pixel(miss.position) == late
      and every position in 0..miss.position { result.model.pixel(position) != late }
  }

  var machine = Machine.new(programs)
  model: ProofOnly<Run> =
    proof_only(Run { slots: machine.slots, timing: target.timing, width: target.width })
  screen = beam.sweep(edit machine, target.timing, target.width, target.height * target.width)
  score = judge.score(screen, target)

  prove screen.pixels == model.picture(size)
  proof {
    if score.late.first is some(miss) {
      judge.a_full_count_leaves_no_gap(:late, screen.pixels, target.pixels(), miss.position, size)
    }
  }

  findings = word_findings(programs, target, score, machine, model)
  Report {
    is_match: score.is_match(),
    first_late: score.late.first,
    stays_late: score.stays_late(target),
    screen,
    machine,
    target,
    findings,
    model,
  }
}

// A palette changes neither what's drawn nor what's wanted, and so not which pixels are right,
// wrong or late. This is only here to be proved, and covers the runs that finish.
pub fn colors_are_only_looks(
  programs: Programs,
  target: Picture,
  palette: Palette,
) -> ProofOnly<Bool> {
  require target.width > 0
  claim result

  painted = Picture { ..target, palette }
  (first, second) = (run(programs, target), run(programs, painted))
  proof_only(
    first.screen.pixels == second.screen.pixels
      and first.target.pixels() == second.target.pixels()
      and first.is_match == second.is_match
  )
}

// The wording is only tested, but what it's given is the ideal machine's score and last state.
fn word_findings(
  programs: Programs,
  target: Picture,
  score: Score,
  machine: Machine,
  model: ProofOnly<Run>,
) -> Text {
  spec size = target.height * target.width
  proved require model.is_of(programs, target) and score.is_of(model.picture(size), target)
  proved require machine.is_in(model) and machine.cycle == model.start(size)

  sections = [
    summary(score, target),
    waiting_table(machine, programs),
    deadlocks(machine),
    stranded(machine, programs),
  ]
  sections.filter(section => not section.is_empty()).join("\n")
}

// A target that differs goes beside the result, unless that would wrap on an ordinary terminal.
pub fn Report.print<E>(self, style: Style, write: fn([u8]) fails E) {
  drawn = Window.on_result(@screen, @target)
  wanted = Window.on_target(@target)
  target_column = max(@target.width, "Result".size) + 3
  if not @is_match and target_column + @target.width <= terminal_columns {
    write("{"Result".pad_end(target_column)}Target\n")
    display.print([drawn, wanted], target_column - @target.width, style, @target.palette, write)
  } else {
    write("Result\n")
    display.print([drawn], 0, style, @target.palette, write)
    if not @is_match {
      write("\nTarget\n")
      display.print([wanted], 0, style, @target.palette, write)
    }
  }

  write("\n{@findings}")
}

fn summary(score: Score, target: Picture) -> Text {
  total = target.width * target.height
  right = total - score.late.count - score.wrong.count
  var text = if right == total { "The picture matches.\n" } else { "The picture doesn't match.\n" }
  text.add("Right pixels: {right} of {total}\nLate pixels:  {score.late.count}")
  if score.late.first is some(miss) { text.add(", first at {describe(miss, target)}") }

  text.add("\nWrong pixels: {score.wrong.count}")
  if score.wrong.first is some(miss) {
    text.add(", first at {describe(miss, target)}: color {miss.drawn} should be {miss.wanted}")
  }

  text + "\n"
}

fn describe(miss: Miss, target: Picture) -> Text {
  cycle = beam.due_cycle(target.timing, target.width, miss.position)
  "{target.place_of(miss.position)} (cycle {cycle})"
}

// The counts are laid out like the grid, with a dash for a processor that has no program.
fn waiting_table(machine: Machine, programs: Programs) -> Text {
  cell_width = "{machine.cycle}".size + 2
  var text = "Waiting cycles, out of {machine.cycle}\n "
  for id in 0..grid.width { text.add(grid.name(id)[..1].pad_start(cell_width)) }
  for id, program in programs {
    if id % grid.width == 0 { text.add("\n{grid.name(id)[1..]}") }
    cell = if program.is_empty() { "-" } else { "{machine.waiting_cycles(id)}" }
    text.add(cell.pad_start(cell_width))
  }

  used = programs.count(program => not program.is_empty())
  bytes = programs.sum(program => program.size)
  text + "\n{bytes.with_noun("byte", "bytes")} in {used.with_noun("processor", "processors")}\n"
}

fn deadlocks(machine: Machine) -> Text {
  var text = ""
  for chain in deadlock.find_all(machine) {
    text.add("Deadlock since cycle {deadlock.closing_cycle(machine, chain)}:\n")
    for index, id in chain {
      text.add("  {wait(machine, id, chain[(index + 1) % chain.size])}\n")
    }
  }

  text
}

// Waiting for a processor that has stopped is just as hopeless, but no chain is closed.
fn stranded(machine: Machine, programs: Programs) -> Text {
  var text = ""
  for id in 0..grid.count {
    if machine.waits_for(id) is some(other) and machine.instruction(other) == :halt {
      text.add("{wait(machine, id, other)}, which {why_stopped(programs, other)}.\n")
    }
  }

  text
}

pub fn why_stopped(programs: Programs, id: Id) -> Text {
  if programs[id].is_empty() { "has no program" } else { "has halted" }
}

fn wait(machine: Machine, id: Id, other: Id) -> Text {
  action = if machine.instruction(id) is :put(_) { "send to" } else { "receive from" }
  "{grid.name(id)} waits to {action} {grid.name(other)}"
}
