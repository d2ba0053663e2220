// Turns the text of a programs file into each processor's bytes, and a listing of them.
//
//   [A1]     top: get right, put beam, jmp top
//   [B1 C1]  get right, put left
import system
import ./code { Address, Condition, Destination, Instruction, Operation, Program, Register, Source }
import ./grid { Id, Side }
import ./listing { Caption, Entry, Listing }
import ./source { Mistake }

// One program for each processor. It's empty if the processor isn't used.
pub type Programs = List<Program> where it.size == grid.count

pub data Assembly { programs: Programs, listing: Listing }

// A jump names its label until the whole section has been read.
type Draft = finished(Instruction) | jump(Condition, Text)
type Statement { line: Int, address: Address, caption: Frozen<Caption>, draft: Draft }

// A heading, and the program below it.
type Section {
  ids: List<Id>,
  statements: List<Statement> = [],
  labels: Map<Text, Int?>,  // all of them from the start, and each one's offset once it's reached
  size: Int = 0,
}

pub fn assemble(text: Str) -> Assembly {
  var programs = List.filled_by<Program>(grid.count, _ => []), entries = List<Entry>()
  for section in read_sections(text.lines()) {
    program = section.link()
    for id in section.ids {
      for statement in section.statements {
        entries.push(Entry { id, address: statement.address, caption: statement.caption })
      }

      programs[id] = program
    }
  }

  Assembly { programs, listing: Listing.new(entries) }
}

// Every mistake is found as its line is read, so the one that's reported is on the first bad line.
fn read_sections(lines: [Str]) -> List<Section> {
  var sections = List<Section>(), named = Set<Id>()
  source.each_line(lines, (line, content) => {
    var rest = content
    if content.strip_prefix("[") is some(heading) {
      (names, some(after)) = heading.cut(']') else fail Mistake { line, message: "expected ]" }
      ids = read_heading(line, names, edit named)
      sections.push(Section { ids, labels: find_labels(after, below: lines[line..]) })
      rest = after
    }

    if rest.has('[') {
      fail Mistake { line, message: "a heading must begin its line" }
    }

    edit section = sections.last()
      else fail Mistake { line, message: "expected a heading such as [A1] before any instruction" }
    for piece in rest.split(',') { section.add(line, piece) }
  })

  sections
}

fn read_heading(line: Int, names: Str, edit named: Set<Id>) -> List<Id> {
  var ids = List<Id>()
  for word in names.words() {
    id = grid.from_name(word)
      else fail Mistake { line, message: "'{word}' isn't a processor from A1 to F6" }
    if named.has(id) {
      fail Mistake { line, message: "{grid.name(id)} already has a program" }
    }

    named.add(id)
    ids.push(id)
  }

  if ids.is_empty() {
    fail Mistake { line, message: "the heading names no processor" }
  }

  ids
}

// Looks ahead from a heading to the next one. A label counts even if its line has a mistake.
fn find_labels(after_heading: Str, below: [Str]) -> Map<Text, Int?> {
  var labels = Map<Text, Int?>()
  note_labels(edit labels, after_heading)
  for text in below {
    content = source.content(text)
    if content.starts_with("[") { break }
    note_labels(edit labels, content)
  }

  labels
}

fn note_labels(edit labels: Map<Text, Int?>, content: Str) {
  (labeled, some(_)) = content.cut_last(':') else return
  for before_colon in labeled.split(':') {
    label = before_colon.cut_last(',').1 else before_colon
    labels[label.trim()] = none
  }
}

// Adds some labels, an instruction, or both.
fn Section.add(edit self, line: Int, piece: Str) {
  var rest = piece
  while rest.cut(':') is (before, some(after)) {
    label = before.trim()
    if label.words().count() != 1 { fail Mistake { line, message: "a label must be one word" } }
    edit offset = @labels.get(label) else panic("every label was found with its heading")
    if offset is not none {
      fail Mistake { line, message: "the label '{label}' is used twice" }
    }

    offset = @size
    rest = after
  }

  if rest.is_blank() { return }
  words = rest.words().list()
  (address, draft) = (@size, read_instruction(line, words))
  @size += if draft is :finished(instruction) { instruction.size() } else { 1 }
  if @size > code.capacity {
    fail Mistake { line, message: "this doesn't fit in a processor's {code.capacity} bytes" }
  }

  if draft is :jump(_, label) and not @labels.has(label) {
    fail Mistake { line, message: "there's no label '{label}'" }
  }

  place = 1 + @statements.count(earlier => earlier.line == line)
  escaped = system.unquoted_line(words.join(" "))

  // allow(slow-guard): a caption is checked once, however often it's printed.
  caption = Frozen<Caption>.of("{line}.{place} {escaped}")
  statement = Statement { line, address, caption, draft }
  for id in @ids { statement.check_wiring(id) }
  @statements.push(statement)
}

fn read_instruction(line: Int, words: [Str]) -> Draft {
  mnemonic = words[0]
  operand = if words.size == 2 { words[1] } else { "" }
  if Operation.all.first_where(known => known.mnemonic == mnemonic) is some(operation) {
    from = read_source(operand) else fail Mistake {
      line,
      message: "{mnemonic} takes up, down, left, right, a, x, y or a number from 0 to 255",
    }

    return :finished(:calculate(operation, from))
  }

  if Condition.all.first_where(known => known.mnemonic == mnemonic) is some(condition) {
    if operand.is_empty() { fail Mistake { line, message: "{mnemonic} takes a label" } }
    return :jump(condition, operand)
  }

  if mnemonic == "put" {
    to = read_destination(operand)
      else fail Mistake { line, message: "put takes up, down, left, right, a, x, y or beam" }
    return :finished(:put(to))
  }

  if mnemonic != "halt" {
    fail Mistake { line, message: "'{mnemonic}' isn't an instruction" }
  }

  if words.size > 1 { fail Mistake { line, message: "halt takes nothing" } }
  :finished(:halt)
}

fn read_source(word: Str) -> Source? {
  if Side.from_name(word) is some(side) { return :neighbor(side) }
  if Register.from_name(word) is some(register) { return :register(register) }
  number = if word.strip_prefix("0x") is some(hex) {
    hex.parse_digits(16)
  } else {
    word.parse_digits(10)
  }

  :number(try u8.of(try number))
}

fn read_destination(word: Str) -> Destination? {
  if Side.from_name(word) is some(side) { return :neighbor(side) }
  if Register.from_name(word) is some(register) { return :register(register) }
  if word == "beam" { :beam } else { none }
}

fn Section.link(self) -> Program {
  var bytes = List<u8>()
  for statement in @statements {
    instruction: Instruction = match statement.draft {
      :finished(finished) => finished
      :jump(condition, label) => :jump(condition, @address_of(label))
    }

    bytes.append(instruction.encode())
  }

  bytes
}

// A program starts again when it runs off its end, so a label at the end means the start.
fn Section.address_of(self, label: Str) -> Address {
  some(some(offset)) = @labels.get(label) else panic("every jump's label has been reached")
  if offset == @size { 0 } else { offset }
}

// Refuses an instruction that this processor could only wait on forever.
fn Statement.check_wiring(self, id: Id) {
  match @draft {
    :finished(:calculate(_, :neighbor(side))) | :finished(:put(:neighbor(side))) => {
      if grid.neighbor(id, side) is none {
        fail Mistake {
          line: @line,
          message: "{grid.name(id)} is at the edge, so it can't use {side.name}",
        }
      }
    }
    :finished(:put(:beam)) if id != grid.corner => {
      fail Mistake { line: @line, message: "only A1 reaches the beam, and this is {grid.name(id)}" }
    }
    else => {}
  }
}
