// Words what happened in a frame. The wording is only tested, but what it's given is the ideal
// machine's, as Frame claims.
import ./assembler { Programs }
import ./beam
import ./deadlock
import ./display { Style }
import ./frame as frames { Frame }
import ./grid { Id }
import ./judge { Miss, Score }
import ./machine { Machine }
import ./picture { Picture }
import ./window { Window }

const terminal_columns = 80

// The pictures can be hundreds of megabytes, so their text is only made as it's written.
pub fn print<E>(frame: Frame, style: Style, write: fn([u8]) fails E) {
  print_pictures(frame, style, write)
  sections = [
    summary(frame.score, frame.target),
    waiting_table(frame.machine, frame.programs),
    deadlocks(frame.machine),
    stranded(frame.machine, frame.programs),
  ]
  write("\n{sections.filter(section => not section.is_empty()).join("\n")}")
}

// A target that differs goes beside the result, unless that would wrap on an ordinary terminal.
fn print_pictures<E>(frame: Frame, style: Style, write: fn([u8]) fails E) {
  target = frame.target
  drawn = Window.on_result(frame.screen, target)
  wanted = Window.on_target(target)
  differs = not frame.score.is_match()
  target_column = max(target.width, "Result".size) + 3
  if differs and target_column + target.width <= terminal_columns {
    write("{"Result".pad_end(target_column)}Target\n")
    display.print([drawn, wanted], target_column - target.width, style, target.palette, write)
  } else {
    write("Result\n")
    display.print([drawn], 0, style, target.palette, write)
    if differs {
      write("\nTarget\n")
      display.print([wanted], 0, style, target.palette, write)
    }
  }
}

fn summary(score: Score, target: Picture) -> Text {
  total = target.width * target.height
  right = total - score.late.count - score.wrong.count
  var text = if right == total { "The picture matches.\n" } else { "The picture doesn't match.\n" }
  text.add("Right pixels: {right} of {total}\nLate pixels:  {score.late.count}")
  if score.late.first is some(miss) { text.add(", first at {describe(miss, target)}") }

  text.add("\nWrong pixels: {score.wrong.count}")
  if score.wrong.first is some(miss) {
    text.add(", first at {describe(miss, target)}: color {miss.drawn} should be {miss.wanted}")
  }

  text + "\n"
}

fn describe(miss: Miss, target: Picture) -> Text {
  cycle = beam.due_cycle(target.timing, target.width, miss.position)
  "{target.place_of(miss.position)} (cycle {cycle})"
}

// The counts are laid out like the grid, with a dash for a processor that has no program.
fn waiting_table(machine: Machine, programs: Programs) -> Text {
  cell_width = "{machine.cycle}".size + 2
  var text = "Waiting cycles, out of {machine.cycle}\n "
  for id in 0..grid.width { text.add(grid.name(id)[..1].pad_start(cell_width)) }
  for id, program in programs {
    if id % grid.width == 0 { text.add("\n{grid.name(id)[1..]}") }
    cell = if program.is_empty() { "-" } else { "{machine.waiting_cycles(id)}" }
    text.add(cell.pad_start(cell_width))
  }

  used = programs.count(program => not program.is_empty())
  bytes = programs.sum(program => program.size)
  text + "\n{bytes.with_noun("byte", "bytes")} in {used.with_noun("processor", "processors")}\n"
}

fn deadlocks(machine: Machine) -> Text {
  var text = ""
  for chain in deadlock.find_all(machine) {
    text.add("Deadlock since cycle {deadlock.closing_cycle(machine, chain)}:\n")
    for index, id in chain {
      text.add("  {wait(machine, id, chain[(index + 1) % chain.size])}\n")
    }
  }

  text
}

// Waiting for a processor that has stopped is just as hopeless, but no chain is closed.
fn stranded(machine: Machine, programs: Programs) -> Text {
  var text = ""
  for id in 0..grid.count {
    if machine.waits_for(id) is some(other) and machine.instruction(other) == :halt {
      text.add("{wait(machine, id, other)}, which {why_stopped(programs, other)}.\n")
    }
  }

  text
}

pub fn why_stopped(programs: Programs, id: Id) -> Text {
  if programs[id].is_empty() { "has no program" } else { "has halted" }
}

fn wait(machine: Machine, id: Id, other: Id) -> Text {
  action = if machine.instruction(id) is :put(_) { "send to" } else { "receive from" }
  "{grid.name(id)} waits to {action} {grid.name(other)}"
}
