// What the two input formats share: how a line may end, and mistakes that name their line.

pub data Mistake { line: Int, message: Text }

// Takes a line without its LF or CR LF. Any CR that's left could hide more lines in a comment.
pub inline fn refuse_lone_cr(line: Int, text: [u8]) {
  if text.has('\r') {
    fail Mistake { line, message: "a line must end with LF or CR LF, and not with CR alone" }
  }
}
