// Reads a target picture: the beam's timing, its own colors, and a row of hex digits for each line
// of pixels.
//
//   pace 4
//   color 2 8b5a2b
//   .22.
//   2ff2
import ./bands { Bands }
import ./palette { Palette, Rgb }
import ./picture { Cycles, Picture, Timing }
import ./pixel { Color, Pixel, lanes }
import ./source { Mistake }
import ./symbols { are_colors, color_of, is_stray, read_bare_rows, read_colors }

type Setting = lead | pace | blank

pub fn parse(text: Str) -> Picture { Parser.new().finish(text) }

// Reads a picture a piece at a time, so that its file needn't be in memory.
pub type Parser {
  picture: Picture,
  given: List<Setting> = [],
  given_colors: List<Color> = [],
  line: Int = 0,           // how many lines have been read
  band: List<Pixel> = [],  // the colors of the band that's being read
  band_size: Size = 0,     // how many it will have
  filled: Size = 0,        // how many it has so far
}

pub fn Parser.new() -> Parser {
  Parser {
    picture: Picture {
      timing: Timing {},
      palette: Palette.usual(),
      width: 0,
      height: 0,
      bands: Bands.new(),
    },
  }
}

// Reads the lines that end in this text, and returns how many bytes they took.
pub fn Parser.add_lines(edit self, text: [u8]) -> Size {
  var at: Size = 0
  loop {
    if @picture.height > 0 and at < text.size and not is_stray(text[at]) {
      (rows, size) = read_bare_rows(text[at..], @picture.width, edit @band[@filled..])
      at += size
      @line += rows
      @count_rows(rows)
      if rows > 0 { continue }
    }

    size = text[at..].find('\n') else return at
    line = text[at..at + size]
    @add_line(line.strip_suffix("\r") else line)
    at += size + 1
  }
}

// Reads the rest of the file, whose last line needs no ending.
pub fn Parser.finish(take self, rest: [u8]) -> Picture {
  used = @add_lines(rest)
  @add_line(rest[used..])
  if @picture.height == 0 {
    fail Mistake { line: 1, message: "the picture has no pixels" }
  }

  @band[@filled] = 0
  if @filled > 0 { @picture.bands.push(@band[..@filled.round_up(2)]) }
  take @picture
}

// Takes a line without its LF or CR LF.
fn Parser.add_line(edit self, bytes: [u8]) {
  @line += 1
  line = @line
  source.refuse_lone_cr(line, bytes)
  decoded = bytes.utf8() else fail Mistake { line, message: "this line isn't UTF-8" }
  text = if line == 1 { decoded.trim_prefix("\u{feff}") } else { decoded }
  (before, comment) = text.cut('#')
  if comment is some(after) and is_drawn_with_hash(before.trim_start(), after) {
    fail Mistake { line, message: "# isn't a color: for a comment, put spaces around it" }
  }

  content = before.trim()
  name = content.words().first() else return
  if name == "color" { return @add_color(content) }
  setting = Setting.from_name(name) else return @add_row(content)
  if @given.has(setting) {
    fail Mistake { line, message: "{setting.name} is given twice" }
  }

  @given.push(setting)
  words = content.words().list()
  set_timing(edit @picture.timing, line, setting, if words.size == 2 { words[1] } else { "" })
}

const drawing_symbols = ascii_set("0123456789abcdefABCDEF.#")

// Whether a line's first word looks like a row, given what's on each side of its first #.
fn is_drawn_with_hash(before: [u8], after: [u8]) -> Bool {
  // Most comments have a space before them, so their rows needn't be read twice.
  if before.last() is some(byte) and is_stray(byte) { return false }
  rest = after.skip(0, drawing_symbols)
  ends_word = rest == after.size or after[rest].is_space()
  ends_word and before.size + rest > 0 and are_colors(before)
}

fn set_timing(edit timing: Timing, line: Int, setting: Setting, digits: Str) {
  least = if setting == :pace { 1 } else { 0 }
  if digits.parse_digits(10) is some(given)
      and Cycles.of(given) is some(number)
      and number >= least {
    match setting {
      :lead => timing.lead = number
      :pace => timing.pace = number
      :blank => timing.blank = number
    }
  } else {
    fail Mistake { line, message: "{setting.name} takes a number of cycles from {least} to 65535" }
  }
}

fn Parser.add_color(edit self, content: Str) {
  line = @line
  (color, rgb) = read_color_line(content) else fail Mistake {
    line,
    message: "color takes one symbol and six hex digits with no #, as in color 3 8b5a2b",
  }

  if @given_colors.has(color) {
    fail Mistake { line, message: "color {Int(color).hex(1)} is given twice" }
  }

  @given_colors.push(color)
  if not @picture.palette.set(color, rgb) {
    fail Mistake {
      line,
      message: "{Int(rgb).hex(6)} is kept for late pixels: choose another color",
    }
  }
}

fn read_color_line(content: Str) -> (Color, Rgb)? {
  [_, symbol, digits] = content.words().list() else return none
  if symbol.size != 1 or is_stray(symbol[0]) or digits.size != 6 { return none }
  (color_of(symbol[0]), u32(try digits.parse_digits(16)))
}

fn Parser.add_row(edit self, symbols: [u8]) {
  if @picture.height == 0 {
    @picture.width = symbols.size
    @band_size = bands.rows_per_band(symbols.size) * symbols.size
    @band = List<Pixel>.filled(@band_size + lanes, 0)
  }

  (line, width) = (@line, @picture.width)
  if not are_colors(symbols) {
    fail Mistake {
      line,
      message: "expected lead, pace, blank, color or a row of hex digits and periods",
    }
  }

  if symbols.size != width {
    fail Mistake { line, message: "this row is {symbols.size} wide, and the first is {width}" }
  }

  read_colors(symbols, edit @band[@filled..@filled + width])
  @count_rows(1)
}

fn Parser.count_rows(edit self, rows: Size) {
  @picture.height += rows
  @filled += rows * @picture.width
  if @filled == @band_size {
    @picture.bands.push(@band[..@filled])
    @filled = 0
  }
}
