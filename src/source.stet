// What the two input formats share: lines with comments, and mistakes that name their line.

pub data Mistake { line: Int, message: Text }

// Returns a line without its comment, or the spaces around it.
fn content(line: Str) -> Str { line.cut('#').0.trim() }

// Calls visit with each line that has more than a comment, and its number.
pub fn each_line<E>(text: Str, visit: fn(Int, Str) fails E) {
  for index, line in text.lines() {
    if not content(line).is_empty() { visit(index + 1, content(line)) }
  }
}
