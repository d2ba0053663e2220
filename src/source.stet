// What the two input formats share: lines with comments, and mistakes that name their line.

pub data Mistake { line: Int, message: Text }

// Takes a line without its LF or CR LF. Any CR that's left could hide more lines in a comment.
pub inline fn refuse_lone_cr(line: Int, text: [u8]) {
  if text.has('\r') {
    fail Mistake { line, message: "a line must end with LF or CR LF, and not with CR alone" }
  }
}

// Returns a line without its comment, or the spaces around it.
pub fn content(line: Str) -> Str { line.cut('#').0.trim() }

// Calls visit with each line that has more than a comment, and its number.
pub fn each_line<E>(lines: [Str], visit: fn(Int, Str) fails E) {
  for index, line in lines {
    refuse_lone_cr(index + 1, line)
    if not content(line).is_empty() { visit(index + 1, content(line)) }
  }
}
