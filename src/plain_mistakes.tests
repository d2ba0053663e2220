// Programs files with any number of mistakes. They're written from parts whose meaning is known, so
// that each line's mistakes can be listed without reading any text.
import random

data Heading { text: Text, names: List<Text> = [], mistake: Text? = none }

// What stands between two commas.
data Part {
  text: Text,
  size: Int = 0,
  labels: List<Text> = [],
  jumps_to: Text? = none,
  mistake: Text? = none,
  only_for: Text? = none,  // the processor that it's a mistake for, if it isn't for all
}

const good_headings = [
  Heading { text: "[A1]", names: ["A1"] },
  Heading { text: " [b1]", names: ["B1"] },
  Heading { text: "[A1 B1]", names: ["A1", "B1"] },
  Heading { text: "[B1 A1]", names: ["B1", "A1"] },
]

const bad_headings = [
  Heading { text: "[B1 B1]", names: ["B1", "B1"] },
  Heading { text: "[Z9]", mistake: "'Z9' isn't a processor from A1 to F6" },
  Heading { text: "[]", mistake: "the heading names no processor" },
  Heading { text: "[A1", mistake: "expected ]" },
]

// Most of these are mistakes in some places.
const good_parts = [
  Part { text: "" },
  Part { text: "add 1, add 2, add 3", size: 6 },
  Part { text: "top: halt", size: 1, labels: ["top"] },
  Part { text: "end :", labels: ["end"] },
  Part { text: "out: end: halt", size: 1, labels: ["out", "end"] },
  Part { text: "jmp top", size: 1, jumps_to: "top" },
  Part { text: "jz end", size: 1, jumps_to: "end" },
  Part {
    text: "get left",
    size: 1,
    mistake: "A1 is at the edge, so it can't use left",
    only_for: "A1",
  },
  Part {
    text: "put beam",
    size: 1,
    mistake: "only A1 reaches the beam, and this is B1",
    only_for: "B1",
  },
]

const bad_parts = [
  Part { text: "bogus", mistake: "'bogus' isn't an instruction" },
  Part { text: "end: jmp", labels: ["end"], mistake: "jmp takes a label" },
  Part { text: "a b: top:", labels: ["top"], mistake: "a label must be one word" },
  Part { text: "halt [B1", mistake: "a heading must begin its line" },  // a ] would close "[A1"
]

data Line { heading: Heading?, parts: List<Part>, comment: Text }

pub type Sample { lines: List<Line> }

pub fn random_sample(edit rng: random.Rng) -> Sample {
  var lines = List<Line>()
  for index in 0..1 + rng.below(6) {
    has_heading = rng.below(20) < if index == 0 { 19 } else { 4 }
    heading = mostly(edit rng, good_headings, bad_headings)
    lines.push(Line {
      heading: if has_heading { heading } else { none },
      parts: List.filled_by(rng.below(4), _ => mostly(edit rng, good_parts, bad_parts)),
      comment: mostly<Text>(edit rng, ["", " # [B1], top:"], ["\r# a", " # a\rend:"]),
    })
  }

  Sample { lines }
}

fn mostly<T: Copy>(edit rng: random.Rng, usual: [T], rare: [T]) -> T {
  choices = if rng.below(8) == 0 { rare } else { usual }
  choices[rng.below(choices.size)]
}

pub fn Sample.text(self) -> Text {
  var text = ""
  for line in @lines {
    parts = line.parts.map(part => part.text).join(", ")
    text.add("{line.heading?.text else ""} {parts}{line.comment}\n")
  }

  text
}

// Returns each thing that may be said of the first bad line, or just "none".
pub fn Sample.right_answers(self) -> List<Text> {
  for index in 0..@lines.size {
    mistakes = @mistakes_on(index)
    if not mistakes.is_empty() { return mistakes.map(message => "{index + 1}: {message}") }
  }

  ["none"]
}

fn Sample.mistakes_on(self, index: Int) -> List<Text> {
  (line, next) = (@lines[index], index + 1)
  if line.comment.has('\r') {
    return ["a line must end with LF or CR LF, and not with CR alone"]
  }

  if line.heading?.mistake is some(message) { return [message] }
  start = @lines[..next].find_last_where(each => each.heading is not none) else {
    if line.parts.map(part => part.text).join(",").is_empty() { return [] }
    own = line.parts.filter(part => part.only_for is none).filter_map(part => part.mistake)
    return own + ["expected a heading such as [A1] before any instruction"]
  }

  var mistakes = List<Text>()
  named = @lines[..next].flat_map(each => each.heading?.names else [])
  for name in named {
    if named.count(each => each == name) > 1 { mistakes.push("{name} already has a program") }
  }

  end = next
    + (@lines[next..].find_where(each => each.heading is not none) else (@lines.size - next))
  all_parts = @lines[start..end].flat_map(each => each.parts)
  so_far = @lines[start..next].flat_map(each => each.parts)
  if so_far.sum(part => part.size) > 16 {
    mistakes.push("this doesn't fit in a processor's 16 bytes")
  }

  names = @lines[start].heading?.names else []
  for part in line.parts {
    if part.mistake is some(message) and (part.only_for.map(name => names.has(name)) else true) {
      mistakes.push(message)
    }

    if part.jumps_to is some(label) and not all_parts.any(each => each.labels.has(label)) {
      mistakes.push("there's no label '{label}'")
    }

    for label in part.labels {
      if so_far.count(each => each.labels.has(label)) > 1 {
        mistakes.push("the label '{label}' is used twice")
      }
    }
  }

  mistakes
}
