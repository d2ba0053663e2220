// The program below one heading, which is read a line at a time and then linked.
//
// Whether a jump's label is missing is only known at the section's end, and that mistake has to
// come before any on a later line. So while a jump waits for its label, a section keeps its first
// mistake, and from there on it reads nothing but labels.
import ./code { Address, Instruction, Program }
import ./grid { Id }
import ./listing { Caption, Entry }
import ./source { Mistake }
import ./statement as statements { Statement }

type Placed { line: Int, address: Address, caption: Frozen<Caption>, statement: Statement }

pub type Section {
  pub readonly ids: List<Id>,
  placed: List<Placed> = [],       // the statements before any mistake
  size: Int = 0,                   // their bytes
  labels: Map<Text, Int> = Map(),  // each one's offset
  mistake: Mistake? = none,
}

pub fn Section.new(take ids: List<Id>) -> Section { Section { ids } }

// Takes the whole line, and its body, which is without any heading or comment.
pub fn Section.add_line(edit self, line: Int, text: Str, body: Str) {
  if @mistake is none {
    check_line(line, text, body) catch e { @note(e) }
  }

  if @mistake is not none and not body.has(':') { return }
  for piece in body.split(',') {
    var rest = piece
    while rest.cut(':') is (label, some(after)) {
      @add_label(line, label.trim())
      rest = after
    }

    if @mistake is none and not rest.is_blank() {
      @add_statement(line, rest.words().list()) catch e { @note(e) }
    }
  }
}

// These mistakes come before any others on their line.
pub fn check_line(line: Int, text: Str, body: Str) {
  source.refuse_lone_cr(line, text)
  if body.has('[') {
    fail Mistake { line, message: "a heading must begin its line" }
  }
}

// Fails with the mistake at once, unless a missing label could still come before it.
fn Section.note(edit self, take mistake: Mistake) {
  is_waiting = @placed.any(each => each.statement is :jump(_, label) and not @labels.has(label))
  if not is_waiting { fail mistake }
  @mistake = mistake
}

// It's kept even if it's bad or comes after a mistake, so that no jump to it is called missing.
fn Section.add_label(edit self, line: Int, label: Str) {
  if @mistake is none {
    @check_label(line, label) catch e { @note(e) }
  }

  @labels[label] = @size
}

fn Section.check_label(self, line: Int, label: Str) {
  if label.words().count() != 1 { fail Mistake { line, message: "a label must be one word" } }
  if @labels.has(label) {
    fail Mistake { line, message: "the label '{label}' is used twice" }
  }
}

fn Section.add_statement(edit self, line: Int, words: [Str]) {
  statement = statements.parse(line, words)
  end = @size + statement.size()
  if end > code.capacity {
    fail Mistake { line, message: "this doesn't fit in a processor's {code.capacity} bytes" }
  }

  for id in @ids { statement.check_wiring(line, id) }

  place = 1 + @placed.count(earlier => earlier.line == line)
  caption = listing.new_caption(line, place, words)
  @placed.push(Placed { line, address: @size, caption, statement })
  @size = end
}

// Returns the program's bytes, or fails with the section's first mistake.
pub fn Section.link(self) -> Program {
  var bytes = List<u8>()
  for each in @placed {
    instruction: Instruction = match each.statement {
      :finished(finished) => finished
      :jump(condition, label) => :jump(condition, @address_of(each.line, label))
    }

    bytes.append(instruction.encode())
  }

  if @mistake is some(mistake) { fail mistake }
  bytes
}

// A program starts again when it runs off its end, so a label at the end means the start.
fn Section.address_of(self, line: Int, label: Str) -> Address {
  offset = @labels.get(label) else fail Mistake { line, message: "there's no label '{label}'" }
  if offset == @size { 0 } else { offset }
}

// Returns its instructions as this processor's part of a listing.
pub fn Section.entries_for(self, id: Id) -> List<Entry> {
  @placed.map(each => Entry { id, address: each.address, caption: each.caption })
}
