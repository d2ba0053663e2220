// Runs one frame, judges it against the target, and words what happened.
import ./assembler { Programs }
import ./beam
import ./deadlock
import ./display { Style }
import ./grid { Id }
import ./judge { Miss, Score }
import ./machine { Machine }
import ./picture { Picture }
import ./screen { Screen }
import ./window { Window }

const terminal_columns = 80

// A finished frame. Its text can be hundreds of megabytes, so it's only made as it's printed.
pub type Report {
  pub readonly is_match: Bool,
  screen: Screen,
  target: Picture,
  findings: Text,  // all that goes below the pictures
}

pub fn run(programs: Programs, take target: Picture) -> Report {
  require target.width > 0

  var machine = Machine.new(programs)
  screen = beam.sweep(edit machine, target.timing, target.width, target.height)
  score = judge.score(screen, target)
  sections = [
    summary(score, target),
    waiting_table(machine, programs),
    deadlocks(machine),
    stranded(machine, programs),
  ]
  findings = sections.filter(section => not section.is_empty()).join("\n")
  Report { is_match: score.is_match(), screen, target, findings }
}

// A target that differs goes beside the result, unless that would wrap on an ordinary terminal.
pub fn Report.print<E>(self, style: Style, write: fn([u8]) fails E) {
  drawn = Window.on_result(@screen, @target)
  wanted = Window.on_target(@target)
  target_column = max(@target.width, "Result".size) + 3
  if not @is_match and target_column + @target.width <= terminal_columns {
    write("{"Result".pad_end(target_column)}Target\n")
    display.print([drawn, wanted], target_column - @target.width, style, write)
  } else {
    write("Result\n")
    display.print([drawn], 0, style, write)
    if not @is_match {
      write("\nTarget\n")
      display.print([wanted], 0, style, write)
    }
  }

  write("\n{@findings}")
}

fn summary(score: Score, target: Picture) -> Text {
  total = target.width * target.height
  right = total - score.late.count - score.wrong.count
  var text = if right == total { "The picture matches.\n" } else { "The picture doesn't match.\n" }
  text.add("Right pixels: {right} of {total}\nLate pixels:  {score.late.count}")
  if score.late.first is some(miss) { text.add(", first at {describe(miss, target)}") }

  text.add("\nWrong pixels: {score.wrong.count}")
  if score.wrong.first is some(miss) {
    text.add(", first at {describe(miss, target)}: color {miss.drawn} should be {miss.wanted}")
  }

  text + "\n"
}

fn describe(miss: Miss, target: Picture) -> Text {
  cycle = beam.due_cycle(target.timing, target.width, miss.column, miss.row)
  "row {miss.row}, column {miss.column} (cycle {cycle})"
}

// The counts are laid out like the grid, with a dash for a processor that has no program.
fn waiting_table(machine: Machine, programs: Programs) -> Text {
  cell_width = "{machine.cycle}".size + 2
  var text = "Waiting cycles, out of {machine.cycle}\n "
  for id in 0..grid.width { text.add(grid.name(id)[..1].pad_start(cell_width)) }
  for id, program in programs {
    if id % grid.width == 0 { text.add("\n{grid.name(id)[1..]}") }
    cell = if program.is_empty() { "-" } else { "{machine.waiting_cycles(id)}" }
    text.add(cell.pad_start(cell_width))
  }

  used = programs.count(program => not program.is_empty())
  bytes = programs.sum(program => program.size)
  text + "\n{bytes.with_noun("byte", "bytes")} in {used.with_noun("processor", "processors")}\n"
}

fn deadlocks(machine: Machine) -> Text {
  var text = ""
  for chain in deadlock.find_all(machine) {
    text.add("Deadlock since cycle {deadlock.closing_cycle(machine, chain)}:\n")
    for index, id in chain {
      text.add("  {wait(machine, id, chain[(index + 1) % chain.size])}\n")
    }
  }

  text
}

// Waiting for a processor that has stopped is just as hopeless, but no chain is closed.
fn stranded(machine: Machine, programs: Programs) -> Text {
  var text = ""
  for id in 0..grid.count {
    if machine.waits_for(id) is some(other) and machine.instruction(other) == :halt {
      reason = if programs[other].is_empty() { "has no program" } else { "has halted" }
      text.add("{wait(machine, id, other)}, which {reason}.\n")
    }
  }

  text
}

fn wait(machine: Machine, id: Id, other: Id) -> Text {
  action = if machine.instruction(id) is :put(_) { "send to" } else { "receive from" }
  "{grid.name(id)} waits to {action} {grid.name(other)}"
}
