// Draws a screen as lines of text, in symbols or in a terminal's colors.
import masks
import ./page { Page }
import ./palette { Palette, Rgb }
import ./pixel { Pixel, color_count, lanes, late }
import ./window { Window }

pub type Style = text | color

// Color 0 is shown as a period, which lets a drawing stand out from its background.
const digits: [u8; color_count] = padded(".123456789abcdef")

const error_symbol: u8 = '!'

const widest_gap = 8

// The spaces between two pictures.
pub type Gap = Int where 0 <= it <= widest_gap

// Prints pictures of one size side by side. Each takes one of the terminal's columns for a pixel.
pub fn print<E>(
  take windows: List<Window>,
  gap: Gap,
  style: Style,
  palette: Palette,
  write: fn([u8]) fails E,
) {
  glyphs = if style == :color and palette != Palette.usual() {
    Glyphs.new(palette)
  } else {
    usual_glyphs
  }

  var out = Page.new()
  for band in 0..windows[0].band_count() {
    var is_new = false
    for edit view in windows { is_new |= view.move_to(band) }

    if is_new or not out.repeat_band() {
      out.begin_band()
      match style {
        :text => put_text_lines(edit out, windows, gap, write)
        :color => put_colored_lines(edit out, windows, gap, glyphs, write)
      }
    }

    out.end_band(write)
  }

  out.flush(write)
}

simd fn put_text_lines<E>(edit out: Page, windows: [Window], gap: Gap, write: fn([u8]) fails E) {
  (width, rows) = (windows[0].width, windows[0].rows)
  for row in 0..rows {
    for index, view in windows {
      if index > 0 { out.put([u8(' '); widest_gap], gap) }
      pixels = view.pixels[row * width..][..width + lanes]
      for column in 0..width by lanes {
        out.make_room(write)
        var symbols = [u8(0); lanes]
        for k in 0..lanes { symbols[k] = symbol(pixels[column + k]) }
        out.put(symbols, min(lanes, width - column))
      }
    }

    out.put([u8('\n')], 1)
  }
}

// A character is twice as tall as it's wide, so each shows two rows: one in the upper half block,
// and one in the background.
simd fn put_colored_lines<E>(
  edit out: Page,
  windows: [Window],
  gap: Gap,
  glyphs: Glyphs,
  write: fn([u8]) fails E,
) {
  (width, rows) = (windows[0].width, windows[0].rows)
  for row in 0..rows by 2 {
    lower_row = min(row + 1, rows - 1)
    line_glyphs = if lower_row > row { glyphs.full } else { glyphs.top }
    for index, view in windows {
      if index > 0 { out.put([u8(' '); widest_gap], gap) }
      upper = view.pixels[row * width..][..width + lanes]
      lower = view.pixels[lower_row * width..][..width + lanes]
      put_glyphs(edit out, upper, lower, width, line_glyphs, write)
      out.put(reset, reset.size)
    }

    out.put([u8('\n')], 1)
  }
}

// Colors are only set where they change, so this goes by runs of equal columns.
inline fn put_glyphs<E>(
  edit out: Page,
  upper: [Pixel],
  lower: [Pixel],
  width: Size,
  glyphs: GlyphTable,
  write: fn([u8]) fails E,
) {
  var changes: u64 = 1
  for column in 0..width by lanes {
    out.make_room(write)
    (tops, bottoms) = (upper[column..][..lanes + 1], lower[column..][..lanes + 1])
    edges = masks.bitmask_x32(k => (tops[k] != tops[k + 1]) | (bottoms[k] != bottoms[k + 1]))

    // A bit past the last column ends the last run.
    end = min(lanes, width - column)
    changes |= (u64(edges) << 1) | (u64(1) << end)
    var at = changes.trailing_zeros()
    out.put(half_blocks, at * half_block.size)
    while at < end {
      changes = masks.clear_first_set_bit(changes)
      run = changes.trailing_zeros() - at
      glyph = glyphs[Int(tops[at]) * pixel_count + Int(bottoms[at])]
      if run <= short_run {
        out.put(glyph, Int(glyph[glyph.size - 1]) + run * half_block.size)
      } else {
        out.put(glyph, glyph[glyph.size - 1])
        out.put(half_blocks, run * half_block.size)
      }

      at += run
    }

    changes = u64(edges >> (lanes - 1))
  }
}

// The escape that sets two colors, then a short run of half blocks, and last the escape's size.
type Glyph = [u8; 64]

const short_run = 9
const pixel_count = color_count + 1
const half_block = "▀"
const half_blocks: [u8; 96] = padded(half_block.repeat(lanes))
const reset: [u8; 4] = padded("\u{1b}[0m")

// A glyph for each pair of pixels. Its size is fixed, so that looking one up needs no guard.
type GlyphTable = [Glyph; pixel_count * pixel_count]

// The top ones are for an odd last row.
type Glyphs { full: GlyphTable, top: GlyphTable }

// These are made as the program is built, so a picture that sets no colors doesn't wait for them.
const usual_glyphs: Glyphs = Glyphs.new(Palette.usual())

fn Glyphs.new(palette: Palette) -> Glyphs {
  Glyphs {
    full: all_glyphs(palette, has_background: true),
    top: all_glyphs(palette, has_background: false),
  }
}

fn all_glyphs(palette: Palette, has_background: Bool) -> GlyphTable {
  var glyphs: GlyphTable = [padded(""); pixel_count * pixel_count]
  for pair in 0..glyphs.size {
    (upper, lower) = (palette.rgb(u8(pair / pixel_count)), palette.rgb(u8(pair % pixel_count)))
    background = if has_background { ";48;2;{channels(lower)}" } else { "" }
    escape = "\u{1b}[38;2;{channels(upper)}{background}m"
    var glyph: Glyph = padded(escape + half_block.repeat(short_run))
    glyph[glyph.size - 1] = u8(escape.size)
    glyphs[pair] = glyph
  }

  glyphs
}

fn padded<n>(text: Str) -> [u8; n] {
  var block = [u8(0); n]
  block[..text.size].copy_from(text)
  block
}

fn channels(rgb: Rgb) -> Text { "{rgb >> 16};{(rgb >> 8) & 0xff};{rgb & 0xff}" }

pub inline fn symbol(pixel: Pixel) -> u8 {
  claim (result == error_symbol) == (pixel == late)

  if pixel == late { error_symbol } else { digits[pixel % color_count] }
}
