// Shows what each processor is doing on some of a frame's cycles.
import ./assembler { Programs }
import ./beam
import ./grid { Id }
import ./listing as listings { Listing }
import ./machine as machines { Machine }
import ./picture { Picture }
import ./pixel { Pixel, late }
import ./processor
import ./stepper as steppers { Stepper }

const most_digits = 18

pub data Span { first: Int, last: Int } where 0 <= first <= last

pub Span is Shown {
  fn text(self) -> Text { "{@first}-{@last}" }
}

pub Span is FromText {
  misfit = "must be N or FROM-TO, of 1 to 18 digits each, with FROM no later than TO"

  fn read(text: Str) -> Span? {
    (from, to) = text.cut('-')
    (first, last) = (try read_cycle(from), try read_cycle(to else from))
    if first <= last { Span { first, last } } else { none }
  }
}

fn read_cycle(digits: Str) -> Int? {
  if digits.size <= most_digits { digits.parse_digits(10) } else { none }
}

pub data Selection { ids: List<Id> }

pub Selection is Shown {
  fn text(self) -> Text { @ids.map(grid.name).join(",") }
}

pub Selection is FromText {
  misfit = "must be names from A1 to F6, with commas between them"

  fn read(text: Str) -> Selection? {
    var ids = List<Id>()
    for name in text.split(',') { ids.push(try grid.from_name(name)) }
    Selection { ids }
  }
}

pub data AfterTheFrame { last_cycle: Int }

// A log can be of any length, so its cycles are only run as it's printed.
pub type CycleLog { start: Stepper, last_cycle: Int, shown: List<Id> }

pub fn CycleLog.new(programs: Programs, target: Picture, span: Span, only: Selection?) -> CycleLog {
  last_cycle = beam.last_cycle(target)
  if span.first > last_cycle { fail AfterTheFrame { last_cycle } }

  var shown = List<Id>()
  for id, program in programs {
    if not program.is_empty() and (only?.ids.has(id) else true) { shown.push(id) }
  }

  start = Stepper.at(programs, target, span.first)
  CycleLog { start, last_cycle: min(span.last, last_cycle), shown }
}

pub fn CycleLog.print<E>(self, listing: Listing, target: Picture, write: fn([u8]) fails E) {
  var stepper = copy @start
  for cycle in @start.machine.cycle..@last_cycle + 1 {
    var lines = ""
    for id in @shown {
      lines.add(line(stepper.machine, id, note_for(stepper, id), listing))
    }

    position = stepper.position
    if stepper.step() is some(drawn) {
      write("Cycle {cycle}: {describe(drawn, position, target)}\n{lines}")
    } else {
      write("Cycle {cycle}\n{lines}")
    }
  }
}

type Note = receives(u8, Id) | sends(u8, Id) | draws(u8) | waits_for(Id) | waits_for_beam

// Says what a processor passes or waits for on the cycle that's about to run, if anything.
fn note_for(stepper: Stepper, id: Id) -> Note? {
  machine = stepper.machine
  (instruction, own) = (machine.instruction(id), machine.processors[id].a)
  if instruction == :put(:beam) {
    return if grid.has(machine.ready(stepper.has_beam()), id) {
      :draws(own)
    } else {
      :waits_for_beam
    }
  }

  if machine.waits_for(id) is some(other) { return :waits_for(other) }
  partner = try processor.partner_for(instruction, id)
  if instruction is :put(_) { return :sends(own, partner) }
  :receives(machine.processors[partner].a, partner)
}

fn line(machine: Machine, id: Id, note: Note?, listing: Listing) -> Text {
  remark = match note {
    some(:receives(value, other)) => " (receives {value} from {grid.name(other)})"
    some(:sends(value, other)) => " (sends {value} to {grid.name(other)})"
    some(:draws(value)) => " (sends {value} to the beam)"
    some(:waits_for(other)) => " (waits for {grid.name(other)})"
    some(:waits_for_beam) => " (waits for the beam)"
    none => ""
  }

  own = machine.processors[id]
  registers = "a={padded(own.a)} x={padded(own.x)} y={padded(own.y)}"
  "  {grid.name(id)} {registers} {listing.caption(id, own.address)}{remark}\n"
}

fn padded(value: u8) -> Text { "{value}".pad_end(3) }

fn describe(drawn: Pixel, position: Size, target: Picture) -> Text {
  place = "row {position / target.width}, column {position % target.width}"
  if drawn == late { return "{place} is late" }
  wanted = target.color_at(position)
  if drawn == wanted { "{place} is {drawn}" } else { "{place} is {drawn}, but should be {wanted}" }
}
