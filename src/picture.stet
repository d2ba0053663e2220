// Reads a target picture: the beam's timing, its own colors, and a row of hex digits for each line
// of pixels.
//
//   pace 4
//   color 2 8b5a2b
//   .22.
//   2ff2
import masks
import ./bands { Bands }
import ./palette { Palette, Rgb }
import ./pixel { Color, Pixel, color_count, lanes }
import ./source { Mistake }

// The beam's timers have 16 bits.
pub type Cycles = Int where 0 <= it <= 65_535
pub type Pace = Int where 1 <= it <= 65_535

pub data Timing {
  lead: Cycles = 16,  // before the first pixel
  pace: Pace = 4,     // from one pixel to the next
  blank: Cycles = 0,  // extra, between rows
}

// Every row has the same number of pixels. A pixel's position counts along them from the top left.
pub data Picture { timing: Timing, palette: Palette, width: Size, height: Size, bands: Bands }

// Its colors, with the rows end to end.
pub spec fn Picture.pixels(self) -> [Pixel] {
  opaque

  require @width > 0
  claim result.size == @height * @width
  claim every at in 0..result.size { result[at] == @pixel(at) }

  range_list(0, @height * @width).map(at => @pixel(at))
}

pub spec fn Picture.pixel(self, position: Int) -> Pixel {
  require @width > 0

  band_size = bands.rows_per_band(@width) * @width
  @bands.pushed(position / band_size).get(position % band_size) else 0
}

pub fn Picture.color_at(self, position: Size) -> Pixel {
  require @width > 0
  claim result == @pixel(position)

  band_size = bands.rows_per_band(@width) * @width
  var color: [Pixel; 1] = [0]
  @bands.read(@bands.ids[position / band_size], position % band_size, edit color)
  color[0]
}

// Words a position as the report and the log show it.
pub fn Picture.place_of(self, position: Size) -> Text {
  (row, column) = @row_and_column(position)
  "row {row}, column {column}"
}

fn Picture.row_and_column(self, position: Size) -> (Size, Size) {
  claim result.0 * @width + result.1 == position and result.1 < @width

  (position / @width, position % @width)
}

type Setting = lead | pace | blank

pub fn parse(text: Str) -> Picture { Parser.new().finish(text) }

// Reads a picture a piece at a time, so that its file needn't be in memory.
pub type Parser {
  picture: Picture,
  given: List<Setting> = [],
  given_colors: List<Color> = [],
  line: Int = 0,           // how many lines have been read
  band: List<Pixel> = [],  // the colors of the band that's being read
  band_size: Size = 0,     // how many it will have
  filled: Size = 0,        // how many it has so far
}

pub fn Parser.new() -> Parser {
  Parser {
    picture: Picture {
      timing: Timing {},
      palette: Palette.usual(),
      width: 0,
      height: 0,
      bands: Bands.new(),
    },
  }
}

// Reads the lines that end in this text, and returns how many bytes they took.
pub fn Parser.add_lines(edit self, text: [u8]) -> Size {
  var at: Size = 0
  loop {
    if @picture.height > 0 and at < text.size and not is_stray(text[at]) {
      (rows, size) = read_bare_rows(text[at..], @picture.width, edit @band[@filled..])
      at += size
      @line += rows
      @count_rows(rows)
      if rows > 0 { continue }
    }

    size = text[at..].find('\n') else return at
    line = text[at..at + size]
    @add_line(line.strip_suffix("\r") else line)
    at += size + 1
  }
}

// Reads the rest of the file, whose last line needs no ending.
pub fn Parser.finish(take self, rest: [u8]) -> Picture {
  used = @add_lines(rest)
  @add_line(rest[used..])
  if @picture.height == 0 {
    fail Mistake { line: 1, message: "the picture has no pixels" }
  }

  @band[@filled] = 0
  if @filled > 0 { @picture.bands.push(@band[..@filled.round_up(2)]) }
  take @picture
}

// Takes a line without its LF or CR LF.
fn Parser.add_line(edit self, bytes: [u8]) {
  @line += 1
  line = @line
  source.refuse_lone_cr(line, bytes)
  decoded = bytes.utf8() else fail Mistake { line, message: "this line isn't UTF-8" }
  text = if line == 1 { decoded.trim_prefix("\u{feff}") } else { decoded }
  (before, comment) = text.cut('#')
  if comment is some(after) and is_drawn_with_hash(before.trim_start(), after) {
    fail Mistake { line, message: "# isn't a color: for a comment, put spaces around it" }
  }

  content = before.trim()
  name = content.words().first() else return
  if name == "color" { return @add_color(content) }
  setting = Setting.from_name(name) else return @add_row(content)
  if @given.has(setting) {
    fail Mistake { line, message: "{setting.name} is given twice" }
  }

  @given.push(setting)
  words = content.words().list()
  @picture.timing.set(line, setting, if words.size == 2 { words[1] } else { "" })
}

const drawing_symbols = ascii_set("0123456789abcdefABCDEF.#")

// Whether a line's first word looks like a row, given what's on each side of its first #.
fn is_drawn_with_hash(before: [u8], after: [u8]) -> Bool {
  // Most comments have a space before them, so their rows needn't be read twice.
  if before.last() is some(byte) and is_stray(byte) { return false }
  rest = after.skip(0, drawing_symbols)
  ends_word = rest == after.size or after[rest].is_space()
  ends_word and before.size + rest > 0 and are_colors(before)
}

fn Timing.set(edit self, line: Int, setting: Setting, digits: Str) {
  least = if setting == :pace { 1 } else { 0 }
  if digits.parse_digits(10) is some(given)
      and Cycles.of(given) is some(number)
      and number >= least {
    match setting {
      :lead => @lead = number
      :pace => @pace = number
      :blank => @blank = number
    }
  } else {
    fail Mistake { line, message: "{setting.name} takes a number of cycles from {least} to 65535" }
  }
}

fn Parser.add_color(edit self, content: Str) {
  line = @line
  (color, rgb) = read_color_line(content) else fail Mistake {
    line,
    message: "color takes one symbol and six hex digits with no #, as in color 3 8b5a2b",
  }

  if @given_colors.has(color) {
    fail Mistake { line, message: "color {Int(color).hex(1)} is given twice" }
  }

  @given_colors.push(color)
  if not @picture.palette.set(color, rgb) {
    fail Mistake {
      line,
      message: "{Int(rgb).hex(6)} is kept for late pixels: choose another color",
    }
  }
}

fn read_color_line(content: Str) -> (Color, Rgb)? {
  [_, symbol, digits] = content.words().list() else return none
  if symbol.size != 1 or is_stray(symbol[0]) or digits.size != 6 { return none }
  (color_of(symbol[0]), u32(try digits.parse_digits(16)))
}

fn Parser.add_row(edit self, symbols: [u8]) {
  if @picture.height == 0 {
    @picture.width = symbols.size
    @band_size = bands.rows_per_band(symbols.size) * symbols.size
    @band = List<Pixel>.filled(@band_size + lanes, 0)
  }

  (line, width) = (@line, @picture.width)
  if not are_colors(symbols) {
    fail Mistake {
      line,
      message: "expected lead, pace, blank, color or a row of hex digits and periods",
    }
  }

  if symbols.size != width {
    fail Mistake { line, message: "this row is {symbols.size} wide, and the first is {width}" }
  }

  read_colors(symbols, edit @band[@filled..@filled + width])
  @count_rows(1)
}

fn Parser.count_rows(edit self, rows: Size) {
  @picture.height += rows
  @filled += rows * @picture.width
  if @filled == @band_size {
    @picture.bands.push(@band[..@filled])
    @filled = 0
  }
}

// These tables are indexed by half a byte, which takes one instruction for a whole vector. Bit 1 is
// for the period, 2 for a digit and 4 for a letter, and a symbol's two halves have one in common.
const high_classes: [u8; 16] = [0, 0, 1, 2, 4, 0, 4, 0, 0, 0, 0, 0, 0, 0, 0, 0]
const low_classes: [u8; 16] = [2, 6, 6, 6, 6, 6, 6, 2, 2, 2, 0, 0, 0, 0, 1, 0]
const offsets: [u8; 16] = [0, 0, '.', '0', 'A' - 10, 0, 'a' - 10, 0, 0, 0, 0, 0, 0, 0, 0, 0]

inline fn is_stray(byte: u8) -> Bool {
  claim result == (byte != '.' and byte.to_digit(16) is none)

  high_classes[byte >> 4] & low_classes[byte & 15] == 0
}

// The answer means nothing for a stray byte.
inline fn color_of(byte: u8) -> Color {
  claim if byte == '.' { result == 0 }
  claim if byte.to_digit(16) is some(digit) { result == digit }

  (byte -% offsets[byte >> 4]) % color_count
}

simd fn are_colors(symbols: [u8]) -> Bool {
  var strays: u8 = 0
  for byte in symbols {
    strays |= if is_stray(byte) { 1 } else { 0 }
  }

  strays == 0
}

simd fn read_colors(symbols: [u8], edit colors: [Pixel]) {
  require colors.size == symbols.size

  for at in 0..symbols.size { colors[at] = color_of(symbols[at]) }
}

// Reads lines that are a row and nothing else, as nearly all are, while both buffers have a vector
// to spare. Returns how many lines and how many bytes that was.
simd fn read_bare_rows(text: [u8], width: Size, edit colors: [Pixel]) -> (Size, Size) {
  require width > 0

  var rows: Size = 0, at: Size = 0, to: Size = 0
  last_block = (width - 1) / lanes * lanes
  last_lanes = u32.max_value() >> (last_block + lanes - width)
  while at + width + lanes <= text.size and to + width + lanes <= colors.size {
    // It stops at the first stray, so that a short comment doesn't cost as much as a row.
    for column in 0..last_block by lanes {
      if read_block(text, at + column, edit colors, to + column) != 0 { return (rows, at) }
    }

    if read_block(text, at + last_block, edit colors, to + last_block) & last_lanes != 0 { break }
    if text[at + width] != '\n' {
      if text[at + width] != '\r' or text[at + width + 1] != '\n' { break }
      at += 1
    }

    (rows, at, to) = (rows + 1, at + width + 1, to + width)
  }

  (rows, at)
}

// Returns a bit for each byte that isn't a color.
inline fn read_block(text: [u8], at: Size, edit colors: [Pixel], to: Size) -> u32 {
  require at + lanes <= text.size, to + lanes <= colors.size

  var symbols = [u8(0); lanes]
  for k in 0..lanes { symbols[k] = text[at + k] }
  for k in 0..lanes { colors[to + k] = color_of(symbols[k]) }
  masks.bitmask_x32(k => is_stray(symbols[k]))
}
