// Reads a target picture: the beam's timing, and then a row of hex digits for each line of pixels.
//
//   pace 4
//   .22.
//   2ff2
import ./source { Mistake }

pub const color_count = 16

pub type Color = u8 where it < color_count

// The beam's timers have 16 bits.
pub type Cycles = Int where 0 <= it <= 65_535
pub type Pace = Int where 1 <= it <= 65_535

pub data Timing {
  lead: Cycles = 16,  // before the first pixel
  pace: Pace = 4,     // from one pixel to the next
  blank: Cycles = 0,  // extra, between rows
}

// Every row has the same number of pixels.
pub data Picture { timing: Timing, width: Size, rows: List<List<Color>> }

type Setting = lead | pace | blank

// Color 0 is shown as a period, which lets a drawing stand out from its background.
pub fn symbol(color: Color) -> u8 { ".123456789abcdef"[color] }

pub fn parse(text: Str) -> Picture {
  var picture = Picture { timing: Timing {}, width: 0, rows: [] }, given = List<Setting>()
  source.each_line(text, (line, content) => {
    words = content.words().list()
    if Setting.from_name(words[0]) is some(setting) {
      if given.has(setting) {
        fail Mistake { line, message: "{setting.name} is given twice" }
      }

      given.push(setting)
      picture.timing.set(line, setting, if words.size == 2 { words[1] } else { "" })
    } else {
      picture.add_row(line, content)
    }
  })

  if picture.rows.is_empty() {
    fail Mistake { line: 1, message: "the picture has no pixels" }
  }

  picture
}

fn Timing.set(edit self, line: Int, setting: Setting, digits: Str) {
  least = if setting == :pace { 1 } else { 0 }
  if digits.parse_digits(10) is some(given)
      and Cycles.of(given) is some(number)
      and number >= least {
    match setting {
      :lead => @lead = number
      :pace => @pace = number
      :blank => @blank = number
    }
  } else {
    fail Mistake { line, message: "{setting.name} takes a number of cycles from {least} to 65535" }
  }
}

fn Picture.add_row(edit self, line: Int, symbols: Str) {
  var row = List<Color>()
  for byte in symbols.bytes {
    digit = if byte == '.' {
      0
    } else {
      byte.to_digit(16) else fail Mistake {
        line,
        message: "expected lead, pace, blank or a row of hex digits and periods",
      }
    }

    row.push(u8(digit))
  }

  if @rows.is_empty() { @width = row.size }
  if row.size != @width {
    fail Mistake { line, message: "this row is {row.size} wide, and the first is {@width}" }
  }

  @rows.push(row)
}
