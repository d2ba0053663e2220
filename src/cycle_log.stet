// Shows what each processor is doing on some of a frame's cycles.
import ./assembler { Programs }
import ./beam
import ./grid { Id }
import ./ideal { Run }
import ./listing as listings { Listing }
import ./machine as machines { Machine }
import ./picture { Picture }
import ./pixel { Pixel, late }
import ./processor
import ./stepper as steppers { Stepper }

const most_digits = 18

pub data Span { first: Int, last: Int } where 0 <= first <= last

pub Span is Shown {
  fn text(self) -> Text { "{@first}-{@last}" }
}

pub Span is FromText {
  misfit = "must be N or FROM-TO, of 1 to 18 digits each, with FROM no later than TO"

  fn read(text: Str) -> Span? {
    (from, to) = text.cut('-')
    (first, last) = (try read_cycle(from), try read_cycle(to else from))
    if first <= last { Span { first, last } } else { none }
  }
}

fn read_cycle(digits: Str) -> Int? {
  if digits.size <= most_digits { digits.parse_digits(10) } else { none }
}

pub data Selection { ids: List<Id> }

pub Selection is Shown {
  fn text(self) -> Text { @ids.map(grid.name).join(",") }
}

pub Selection is FromText {
  misfit = "must be names from A1 to F6, with commas between them"

  fn read(text: Str) -> Selection? {
    var ids = List<Id>()
    for name in text.split(',') { ids.push(try grid.from_name(name)) }
    Selection { ids }
  }
}

pub data AfterTheFrame { last_cycle: Int }

// A log can be of any length, so its cycles are only run as it's printed.
pub type CycleLog { start: Stepper, last_cycle: Int, shown: List<Id> }

pub fn CycleLog.new(programs: Programs, target: Picture, span: Span, only: Selection?) -> CycleLog {
  claim if succeeds {
    run = result.start.model
    run.is_of(programs, target)
      and result.start.machine.cycle == span.first
      and result.last_cycle == min(span.last, run.due(target.height * target.width - 1))
  }

  last_cycle = beam.last_cycle(target)
  if span.first > last_cycle { fail AfterTheFrame { last_cycle } }

  var shown = List<Id>()
  for id, program in programs {
    if not program.is_empty() and (only?.ids.has(id) else true) { shown.push(id) }
  }

  start = Stepper.at(programs, target, span.first)
  CycleLog { start, last_cycle: min(span.last, last_cycle), shown }
}

pub fn CycleLog.print<E>(self, listing: Listing, target: Picture, write: fn([u8]) fails E) {
  // The wording is only tested, but what it's given is what the ideal machine does.
  claim before describe(drawn, position, _) { drawn == @start.model.pixel(position) }
  claim before line(machine, id, note, _) {
    machine.is_in(@start.model) and is_true(note, @start.model, machine.cycle, id)
  }

  var stepper = copy @start
  for cycle in @start.machine.cycle..@last_cycle + 1 {
    var lines = ""
    for id in @shown {
      lines.add(line(stepper.machine, id, note_for(stepper, id), listing))
    }

    position = stepper.position
    if stepper.step() is some(drawn) {
      write("Cycle {cycle}: {describe(drawn, position, target)}\n{lines}")
    } else {
      write("Cycle {cycle}\n{lines}")
    }
  }
}

type Note = receives(u8, Id) | sends(u8, Id) | draws(u8) | waits_for(Id) | waits_for_beam

// It tells of a wait just when the table counts one, and of every pass that takes place.
spec fn is_true(note: Note?, run: Run, cycle: Int, id: Id) -> Bool {
  state = run.state(cycle)
  (instruction, own) = (state.instruction(id), state.processors[id].a)
  partner = match instruction {
    :calculate(_, :neighbor(side)) | :put(:neighbor(side)) => grid.neighbor(id, side)
    else => none
  }

  moves = run.moves(cycle, id)
  is_wait = note is some(:waits_for(_) | :waits_for_beam)
  run.waited(cycle + 1, id) == run.waited(cycle, id) + Int(is_wait) and match note {
    some(:receives(value, other)) =>
      moves and instruction is :calculate(_, _) and partner == other and value == state.heard_by(id)
    some(:sends(value, other)) =>
      moves and instruction is :put(_) and partner == other and value == own
    some(:draws(value)) => moves and instruction == :put(:beam) and value == own
    some(:waits_for(other)) => state.is_waiting_for(id, other)
    some(:waits_for_beam) => instruction == :put(:beam)
    none => partner is none and instruction != :put(:beam)
  }
}

// Says what a processor passes or waits for on the cycle that's about to run, if anything.
fn note_for(stepper: Stepper, id: Id) -> Note? {
  claim is_true(result, stepper.model, stepper.machine.cycle, id)

  machine = stepper.machine
  (instruction, own) = (machine.instruction(id), machine.processors[id].a)
  if instruction == :put(:beam) {
    return if grid.has(machine.ready(stepper.has_beam()), id) {
      :draws(own)
    } else {
      :waits_for_beam
    }
  }

  if machine.waits_for(id) is some(other) { return :waits_for(other) }
  if instruction is not (:calculate(_, :neighbor(_)) | :put(:neighbor(_))) { return none }
  partner = processor.partner_for(instruction, id) else panic("nobody reaches over the edge")
  if instruction is :put(_) { return :sends(own, partner) }
  :receives(machine.processors[partner].a, partner)
}

fn line(machine: Machine, id: Id, note: Note?, listing: Listing) -> Text {
  remark = match note {
    some(:receives(value, other)) => " (receives {value} from {grid.name(other)})"
    some(:sends(value, other)) => " (sends {value} to {grid.name(other)})"
    some(:draws(value)) => " (sends {value} to the beam)"
    some(:waits_for(other)) => " (waits for {grid.name(other)})"
    some(:waits_for_beam) => " (waits for the beam)"
    none => ""
  }

  own = machine.processors[id]
  registers = "a={padded(own.a)} x={padded(own.x)} y={padded(own.y)}"
  "  {grid.name(id)} {registers} {listing.caption(id, own.address)}{remark}\n"
}

fn padded(value: u8) -> Text { "{value}".pad_end(3) }

fn describe(drawn: Pixel, position: Size, target: Picture) -> Text {
  place = target.place_of(position)
  if drawn == late { return "{place} is late" }
  wanted = target.color_at(position)
  if drawn == wanted { "{place} is {drawn}" } else { "{place} is {drawn}, but should be {wanted}" }
}
