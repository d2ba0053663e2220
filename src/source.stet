// What the two input formats share: lines with comments, and mistakes that name their line.

pub data Mistake { line: Int, message: Text }

// Calls visit with each line that has more than a comment, and its number.
pub fn each_line<E>(text: Str, visit: fn(Int, Str) fails E) {
  for index, line in text.lines() {
    content = line.cut('#').0.trim()
    if not content.is_empty() { visit(index + 1, content) }
  }
}
