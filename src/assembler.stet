// Turns the text of a programs file into each processor's bytes, and a listing of them.
//
//   [A1]     top: get right, put beam, jmp top
//   [B1 C1]  get right, put left
import ./code { Program }
import ./grid { Id }
import ./listing { Entry, Listing }
import ./section as sections { Section }
import ./source { Mistake }

// One program for each processor. It's empty if the processor isn't used.
pub type Programs = List<Program> where it.size == grid.count

pub data Assembly { programs: Programs, listing: Listing }

// A file with mistakes is refused at its first bad line.
pub fn assemble(text: Str) -> Assembly {
  var assembler = Assembler { programs: List.filled_by<Program>(grid.count, _ => []) }
  for index, line in text.lines() { assembler.add_line(index + 1, line) }
  assembler.end_section()
  Assembly { programs: assembler.programs, listing: Listing.new(assembler.entries) }
}

type Assembler {
  programs: Programs,
  entries: List<Entry> = [],
  named: Set<Id> = Set(),    // by the headings so far
  section: Section? = none,  // the one that's being read
}

inline fn Assembler.add_line(edit self, line: Int, text: Str) {
  var body = text.cut('#').0.trim()
  if body.is_empty() and not text.has('\r') { return }

  if body.strip_prefix("[") is some(heading) {
    // Even a bad heading ends the section above, whose mistakes come first.
    @end_section()
    source.refuse_lone_cr(line, text)
    (names, some(after)) = heading.cut(']') else fail Mistake { line, message: "expected ]" }
    @section = Section.new(@read_heading(line, names))
    body = after
  }

  if edit @section is some(section) { return section.add_line(line, text, body) }

  sections.check_line(line, text, body)
  fail Mistake { line, message: "expected a heading such as [A1] before any instruction" }
}

fn Assembler.read_heading(edit self, line: Int, names: Str) -> List<Id> {
  var ids = List<Id>()
  for word in names.words() {
    id = grid.from_name(word)
      else fail Mistake { line, message: "'{word}' isn't a processor from A1 to F6" }
    if @named.has(id) {
      fail Mistake { line, message: "{grid.name(id)} already has a program" }
    }

    @named.add(id)
    ids.push(id)
  }

  if ids.is_empty() {
    fail Mistake { line, message: "the heading names no processor" }
  }

  ids
}

fn Assembler.end_section(edit self) {
  section = @section.take() else return
  program = section.link()
  for id in section.ids {
    @programs[id] = program
    @entries.append(section.entries_for(id))
  }
}
