// Slow and obvious ways to read, sweep, judge and print a frame, a pixel at a time. The real ones
// are compared with these.
import random
import ./ideal { Run }
import ./machine { Machine }
import ./picture { Timing }
import ./pixel { Pixel }
import ./screen { Screen }
import ./source { Mistake }

// A pixel is a color from 0 to 15, or this.
pub const late: u8 = 16

pub type Rows = List<List<u8>>
pub type Colors = Map<u8, Int>  // 0xRRGGBB, for the digits that have a color line
pub data Target { timing: Timing, rows: Rows, colors: Colors = Map() }

pub fn parse(text: Str) -> Target {
  var target = Target { timing: Timing {}, rows: [] }, given = List<Text>()
  for index, whole in text.lines() {
    (line, content) = (index + 1, whole.cut('#').0.trim())
    if whole.has('\r') {
      fail Mistake { line, message: "a line must end with LF or CR LF, and not with CR alone" }
    }

    if whole.words().first() is some(word)
        and word.size >= 2
        and word.has('#')
        and word.bytes.all(byte => "0123456789abcdefABCDEF.#".bytes.has(byte)) {
      fail Mistake { line, message: "# isn't a color: for a comment, put spaces around it" }
    }

    words = content.words().list()
    if words.is_empty() { continue }
    name = words[0]
    if name is "lead" | "pace" | "blank" {
      if given.any(each => each == name) { fail Mistake { line, message: "{name} is given twice" } }
      given.push(name)
      least = if name == "pace" { 1 } else { 0 }
      number = if words.size == 2 { words[1].parse_digits(10) else -1 } else { -1 }
      if number < least or number > 65_535 {
        fail Mistake { line, message: "{name} takes a number of cycles from {least} to 65535" }
      }

      if name == "lead" { target.timing.lead = number }
      if name == "pace" { target.timing.pace = number }
      if name == "blank" { target.timing.blank = number }
    } else if name == "color" {
      parse_color(edit target.colors, line, words)
    } else {
      row = parse_row(line, content)
      if target.rows.first() is some(first) and row.size != first.size {
        fail Mistake { line, message: "this row is {row.size} wide, and the first is {first.size}" }
      }

      target.rows.push(row)
    }
  }

  if target.rows.is_empty() {
    fail Mistake { line: 1, message: "the picture has no pixels" }
  }

  target
}

fn parse_color(edit colors: Colors, line: Int, words: [Str]) {
  hex = "0123456789abcdef"
  message = "color takes one symbol and six hex digits with no #, as in color 3 8b5a2b"
  if words.map(word => word.size) != [5, 1, 6] { fail Mistake { line, message } }
  spelled = (words[1].replace(".", "0") + words[2]).lower_ascii()
  digits = spelled.bytes.map(byte => hex.find(byte) else fail Mistake { line, message })
  if colors.has(u8(digits[0])) {
    fail Mistake { line, message: "color {spelled[..1]} is given twice" }
  }

  if spelled[1..] == "ff00ff" {
    fail Mistake { line, message: "ff00ff is kept for late pixels: choose another color" }
  }

  var rgb = 0
  for digit in digits[1..] { rgb = 16 * rgb + digit }
  colors[u8(digits[0])] = rgb
}

fn parse_row(line: Int, symbols: Str) -> List<u8> {
  message = "expected lead, pace, blank, color or a row of hex digits and periods"
  symbols.bytes.map(byte => {
    if byte == '.' { u8(0) } else { u8(byte.to_digit(16) else fail Mistake { line, message }) }
  })
}

// Only proofs look at a run, so any will do in a test.
pub fn any_run() -> ProofOnly<Run> {
  proof_only(Run { slots: Machine.new(List.filled(36, [])).slots, timing: Timing {}, width: 1 })
}

pub fn sweep(edit machine: Machine, timing: Timing, width: Size, height: Size) -> Rows {
  var rows: Rows = []
  for row in 0..height {
    var pixels = List<u8>()
    for column in 0..width {
      machine.run_until(timing.lead + (row * width + column) * timing.pace + row * timing.blank)
      pixels.push(if machine.meet_beam() is some(value) { value % 16 } else { late })
    }

    rows.push(pixels)
  }

  rows
}

pub fn rows_of(screen: Screen, width: Size) -> Rows {
  var pixels = List<Pixel>.filled(screen.size, 0)
  screen.read(0, edit pixels)
  pixels.chunks(width).map(row => row.map(each => u8(each)))
}

const palette = [
  0x14121f, 0x3b1f4a, 0x7a2548, 0xc4373f, 0xef7135, 0xfbb040, 0xfdea7a, 0xa5d957, 0x45ad5a,
  0x1b7f70, 0x1d4e89, 0x2f7fd1, 0x5fbcf0, 0xb4e6f5, 0x8a93a6, 0xffffff, 0xff00ff,
]

pub fn lines(rows: Rows, colors: Colors, is_colored: Bool) -> List<Text> {
  if is_colored {
    return rows.chunks(2).map(pair => colored_line(pair, colors))
  }

  rows.map(row => row.map(pixel => ".123456789abcdef!"[pixel]).utf8_lossy())
}

fn colored_line(rows: [List<u8>], colors: Colors) -> Text {
  var line = ""
  for column, upper in rows[0] {
    if column == 0 or rows.any(row => row[column] != row[column - 1]) {
      line.add("\u{1b}[38;2;{channels(upper, colors)}")
      if rows.get(1) is some(lower) { line.add(";48;2;{channels(lower[column], colors)}") }
      line.add("m")
    }

    line.add("▀")
  }

  line + "\u{1b}[0m"
}

fn channels(pixel: u8, colors: Colors) -> Text {
  color = colors.get(pixel) else palette[pixel]
  "{color >> 16};{(color >> 8) & 0xff};{color & 0xff}"
}

// Returns a report as far as the waiting cycles.
pub fn report(drawn: Rows, target: Target, is_colored: Bool) -> Text {
  "{pictures(drawn, target.rows, target.colors, is_colored)}\n{summary(drawn, target)}\n"
}

fn pictures(drawn: Rows, wanted: Rows, colors: Colors, is_colored: Bool) -> Text {
  left = lines(drawn, colors, is_colored)
  if drawn == wanted { return "Result\n{left.join("\n")}\n" }

  right = lines(wanted, colors, is_colored)
  width = drawn[0].size
  if width > 38 {
    return "Result\n{left.join("\n")}\n\nTarget\n{right.join("\n")}\n"
  }

  var text = "{"Result".pad_end(width)}   Target\n"
  for index, line in left {
    text.add("{line}{" ".repeat(max(6 - width, 0))}   {right[index]}\n")
  }

  text
}

fn summary(drawn: Rows, target: Target) -> Text {
  (timing, width) = (target.timing, drawn[0].size)
  var right = 0, missed = 0, wrong = 0, first_missed = "", first_wrong = ""
  for row, pixels in drawn {
    for column, pixel in pixels {
      wanted = target.rows[row][column]
      cycle = timing.lead + (row * width + column) * timing.pace + row * timing.blank
      if pixel == wanted {
        right += 1
      } else if pixel == late {
        missed += 1
        if missed == 1 { first_missed = first_at(row, column, cycle) }
      } else {
        wrong += 1
        if wrong == 1 {
          first_wrong = "{first_at(row, column, cycle)}: color {pixel} should be {wanted}"
        }
      }
    }
  }

  """
    The picture {if drawn == target.rows { "matches" } else { "doesn't match" }}.
    Right pixels: {right} of {width * drawn.size}
    Late pixels:  {missed}{first_missed}
    Wrong pixels: {wrong}{first_wrong}

    """
}

fn first_at(row: Int, column: Int, cycle: Int) -> Text {
  ", first at row {row}, column {column} (cycle {cycle})"
}

// Returns a valid picture file. Some have rows that repeat, some have runs of one color, and some
// are untidy, with comments, spaces and settings among the rows. Half set colors.
pub fn random_picture(edit rng: random.Rng, width: Size, height: Size) -> Text {
  symbols = ["..1", ".123456789abcdef", ".0123456789abcdefABCDEF"][rng.below(3)]
  rows = List.filled_by(1 + rng.below([3, height][rng.below(2)]), _ => {
    List.filled_by(width, _ => symbols[rng.below(symbols.size)]).utf8_lossy()
  })

  var all = List.filled_by(height, row => rows[row % rows.size])
  for _ in 0..rng.below(2) * rng.below(6) {
    at = rng.below(all.size)
    row = all[at]
    all[at] = [" {row}\t", "{row} # é", "{row}#é", "\n{row}", "{row}\n# 12"][rng.below(5)]
  }

  for setting in ["lead {rng.below(9)}", "pace {1 + rng.below(8)}", "blank {rng.below(3)}"] {
    all.insert(rng.below(2) * rng.below(all.size + 1), setting)
  }

  if rng.below(2) == 0 {
    for line in random_color_lines(edit rng) { all.insert(rng.below(all.size + 1), line) }
  }

  ending = ["\n", "\n", "\r\n"][rng.below(3)]
  "{["", "", "\u{feff}"][rng.below(3)]}{all.join(ending)}{["", ending][rng.below(2)]}"
}

// Many of these have the same color, the shortest or longest escape, or nearly the error color.
pub fn random_color_lines(edit rng: random.Rng) -> List<Text> {
  var symbols = copy [".123456789abcdef", "0123456789ABCDEF"][rng.below(2)].bytes
  rng.shuffle(edit symbols)
  symbols[..1 + rng.below(16)].map(symbol => {
    any_but_error = (0xff00ff + 1 + rng.below(0xffffff)) % 0x1000000
    digits = [any_but_error, any_but_error, 0, 0xffffff, 0xff00fe][rng.below(5)].hex(6)
    spelled = if rng.below(2) == 0 { digits.upper_ascii() } else { digits }
    "color {Char(symbol)} {spelled}{["", " # bark", "#1"][rng.below(3)]}"
  })
}
