// Reads a target picture: the beam's timing, its own colors, and a row of hex digits for each line
// of pixels.
//
//   pace 4
//   color 2 8b5a2b
//   .22.
//   2ff2
import ./palette { Palette, Rgb }
import ./picture { Cycles, Picture, Timing }
import ./pixel { Color }
import ./row_packer { RowPacker }
import ./source { Mistake }
import ./symbols { are_colors, color_of, is_stray }

type Setting = lead | pace | blank

// It isn't a Mistake, because such a file is refused as a whole, with no line.
pub data NotUtf8 {}

pub fn parse(text: Str) -> Picture {
  Parser.new().finish(text) catch NotUtf8(_) { panic("every line of a Str is UTF-8") }
}

// Reads a picture a piece at a time, so that its file needn't be in memory.
pub type Parser {
  line: Int = 0,  // how many lines have been read
  timing: Timing = Timing {},
  given_settings: List<Setting> = [],
  palette: Palette = Palette.usual(),
  given_colors: List<Color> = [],
  rows: RowPacker? = none,  // from the first row on, which sets the width
}

pub fn Parser.new() -> Parser { Parser {} }

// Reads the lines that end in this text, and returns how many bytes they took.
pub fn Parser.add_lines(edit self, text: [u8]) -> Size {
  var at: Size = 0
  loop {
    // Most lines are a row and nothing else, which can break none of add_line's rules.
    if at < text.size and not is_stray(text[at]) and edit @rows is some(rows) {
      (lines, size) = rows.add_bare_rows(text[at..])
      at += size
      @line += lines
      if lines > 0 { continue }
    }

    size = text[at..].find('\n') else return at
    line = text[at..at + size]
    @add_line(line.strip_suffix("\r") else line)
    at += size + 1
  }
}

// Reads the rest of the file, whose last line needs no ending.
pub fn Parser.finish(take self, rest: [u8]) -> Picture {
  used = @add_lines(rest)
  @add_line(rest[used..])
  rows = @rows.take() else fail Mistake { line: 1, message: "the picture has no pixels" }
  rows.finish(@timing, @palette)
}

// Takes a line without its LF or CR LF. Its first word says what kind it is.
fn Parser.add_line(edit self, bytes: [u8]) {
  @line += 1
  content = content_of(@line, bytes)
  name = content.words().first() else return
  if name == "color" {
    @add_color(content)
  } else if Setting.from_name(name) is some(setting) {
    @add_setting(setting, content)
  } else {
    @add_row(content)
  }
}

// Returns a line without its comment or the spaces around it, unless that could hide some pixels.
inline fn content_of(line: Int, bytes: [u8]) -> Str {
  source.refuse_lone_cr(line, bytes)
  decoded = bytes.utf8() else fail NotUtf8 {}
  text = if line == 1 { decoded.trim_prefix(byte_order_mark) } else { decoded }
  (before, comment) = text.cut('#')
  if comment is some(after) and is_drawn_with_hash(before.trim_start(), after) {
    fail Mistake { line, message: "# isn't a color: for a comment, put spaces around it" }
  }

  before.trim()
}

const byte_order_mark = "\u{feff}"
const drawing_symbols = ascii_set("0123456789abcdefABCDEF.#")

// Whether a line's first word looks like a row, given what's on each side of its first #.
fn is_drawn_with_hash(before: [u8], after: [u8]) -> Bool {
  // Most comments have a space before them, so their rows needn't be read twice.
  if before.last() is some(byte) and is_stray(byte) { return false }
  rest = after.skip(0, drawing_symbols)
  ends_word = rest == after.size or after[rest].is_space()
  ends_word and before.size + rest > 0 and are_colors(before)
}

fn Parser.add_setting(edit self, setting: Setting, content: Str) {
  line = @line
  if @given_settings.has(setting) {
    fail Mistake { line, message: "{setting.name} is given twice" }
  }

  @given_settings.push(setting)
  least = if setting == :pace { 1 } else { 0 }
  cycles = read_setting_line(content, least) else fail Mistake {
    line,
    message: "{setting.name} takes a number of cycles from {least} to 65535",
  }

  match setting {
    :lead => @timing.lead = cycles
    :pace => @timing.pace = cycles
    :blank => @timing.blank = cycles
  }
}

fn read_setting_line(content: Str, least: Int) -> Cycles? {
  [_, digits] = content.words().list() else return none
  cycles = try Cycles.of(try digits.parse_digits(10))
  if cycles >= least { cycles } else { none }
}

fn Parser.add_color(edit self, content: Str) {
  line = @line
  (color, rgb) = read_color_line(content) else fail Mistake {
    line,
    message: "color takes one symbol and six hex digits with no #, as in color 3 8b5a2b",
  }

  if @given_colors.has(color) {
    fail Mistake { line, message: "color {Int(color).hex(1)} is given twice" }
  }

  @given_colors.push(color)
  if not @palette.set(color, rgb) {
    fail Mistake {
      line,
      message: "{Int(rgb).hex(6)} is kept for late pixels: choose another color",
    }
  }
}

fn read_color_line(content: Str) -> (Color, Rgb)? {
  [_, symbol, digits] = content.words().list() else return none
  if symbol.size != 1 or is_stray(symbol[0]) or digits.size != 6 { return none }
  (color_of(symbol[0]), u32(try digits.parse_digits(16)))
}

fn Parser.add_row(edit self, row: [u8]) {
  line = @line
  if not are_colors(row) {
    fail Mistake {
      line,
      message: "expected lead, pace, blank, color or a row of hex digits and periods",
    }
  }

  edit rows = @rows else {
    @rows = RowPacker.starting_with(row)
    return
  }

  if row.size != rows.width {
    fail Mistake { line, message: "this row is {row.size} wide, and the first is {rows.width}" }
  }

  rows.add_row(row)
}
