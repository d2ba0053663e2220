// Turns a row's symbols, which are hex digits and periods, into colors a vector at a time.
import masks
import ./pixel { Color, Pixel, color_count, lanes }

// These tables are indexed by half a byte, which takes one instruction for a whole vector. Bit 1 is
// for the period, 2 for a digit and 4 for a letter, and a symbol's two halves have one in common.
const high_classes: [u8; 16] = [0, 0, 1, 2, 4, 0, 4, 0, 0, 0, 0, 0, 0, 0, 0, 0]
const low_classes: [u8; 16] = [2, 6, 6, 6, 6, 6, 6, 2, 2, 2, 0, 0, 0, 0, 1, 0]
const offsets: [u8; 16] = [0, 0, '.', '0', 'A' - 10, 0, 'a' - 10, 0, 0, 0, 0, 0, 0, 0, 0, 0]

pub inline fn is_stray(byte: u8) -> Bool {
  claim result == (byte != '.' and byte.to_digit(16) is none)

  high_classes[byte >> 4] & low_classes[byte & 15] == 0
}

// The answer means nothing for a stray byte.
pub inline fn color_of(byte: u8) -> Color {
  claim if byte == '.' { result == 0 }
  claim if byte.to_digit(16) is some(digit) { result == digit }

  (byte -% offsets[byte >> 4]) % color_count
}

pub simd fn are_colors(symbols: [u8]) -> Bool {
  var strays: u8 = 0
  for byte in symbols {
    strays |= if is_stray(byte) { 1 } else { 0 }
  }

  strays == 0
}

pub simd fn read_colors(symbols: [u8], edit colors: [Pixel]) {
  require colors.size == symbols.size

  for at in 0..symbols.size { colors[at] = color_of(symbols[at]) }
}

// Reads lines that are a row and nothing else, as nearly all are, while both buffers have a vector
// to spare. Returns how many lines and how many bytes that was.
pub simd fn read_bare_rows(text: [u8], width: Size, edit colors: [Pixel]) -> (Size, Size) {
  require width > 0

  var rows: Size = 0, at: Size = 0, to: Size = 0
  last_block = (width - 1) / lanes * lanes
  last_lanes = u32.max_value() >> (last_block + lanes - width)
  while at + width + lanes <= text.size and to + width + lanes <= colors.size {
    // It stops at the first stray, so that a short comment doesn't cost as much as a row.
    for column in 0..last_block by lanes {
      if read_block(text, at + column, edit colors, to + column) != 0 { return (rows, at) }
    }

    if read_block(text, at + last_block, edit colors, to + last_block) & last_lanes != 0 { break }
    if text[at + width] != '\n' {
      if text[at + width] != '\r' or text[at + width + 1] != '\n' { break }
      at += 1
    }

    (rows, at, to) = (rows + 1, at + width + 1, to + width)
  }

  (rows, at)
}

// Returns a bit for each byte that isn't a color.
inline fn read_block(text: [u8], at: Size, edit colors: [Pixel], to: Size) -> u32 {
  require at + lanes <= text.size, to + lanes <= colors.size

  var symbols = [u8(0); lanes]
  for k in 0..lanes { symbols[k] = text[at + k] }
  for k in 0..lanes { colors[to + k] = color_of(symbols[k]) }
  masks.bitmask_x32(k => is_stray(symbols[k]))
}
