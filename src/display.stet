// Draws a screen as lines of text, in symbols or in a terminal's colors.
import ./pixel { Pixel, late }
import ./window { Window }

pub type Style = text | color

// 0xRRGGBB. The colors run round the rainbow, so that arithmetic on them makes smooth shades.
const palette: [u32; pixel.color_count] = [
  0x14121f, 0x3b1f4a, 0x7a2548, 0xc4373f, 0xef7135, 0xfbb040, 0xfdea7a, 0xa5d957,
  0x45ad5a, 0x1b7f70, 0x1d4e89, 0x2f7fd1, 0x5fbcf0, 0xb4e6f5, 0x8a93a6, 0xffffff,
]

const error_rgb: u32 = 0xff00ff
const error_symbol: u8 = '!'

// Each line takes one of the terminal's columns for each pixel.
pub fn lines(take window: Window, style: Style) -> List<Text> {
  var screen = List<List<Pixel>>()
  for band in 0..window.band_count() {
    _ = window.move_to(band)
    for row in 0..window.rows { screen.push(window.pixels.chunk(row, window.width)) }
  }

  match style {
    :text => screen.map(row => row.map(symbol).utf8_lossy())
    :color => screen.chunks(2).map(rows => colored_line(rows))
  }
}

// A character is twice as tall as it's wide, so each shows two rows: one in the upper half block,
// and one in the background.
fn colored_line(rows: [List<Pixel>]) -> Text {
  var line = ""
  for column, upper in rows[0] {
    if column == 0 or rows.any(row => row[column] != row[column - 1]) {
      line.add("\u{1b}[38;2;{channels(upper)}")
      if rows.get(1) is some(lower) { line.add(";48;2;{channels(lower[column])}") }
      line.add("m")
    }

    line.add("▀")
  }

  line + "\u{1b}[0m"
}

fn channels(pixel: Pixel) -> Text {
  color = rgb(pixel)
  "{color >> 16};{(color >> 8) & 0xff};{color & 0xff}"
}

fn rgb(pixel: Pixel) -> u32 {
  claim (result == error_rgb) == (pixel == late)

  if pixel == late { error_rgb } else { palette[pixel] }
}

// Color 0 is shown as a period, which lets a drawing stand out from its background.
pub inline fn symbol(pixel: Pixel) -> u8 {
  claim (result == error_symbol) == (pixel == late)

  digit = if pixel == 0 { '.' } else if pixel < 10 { '0' + pixel } else { 'a' - 10 + pixel }
  if pixel == late { error_symbol } else { digit }
}
