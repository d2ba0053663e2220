// The 6 by 6 grid: who is next to whom, and sets of processors as the bits of one word.

pub const width = 6
pub const count = width * width

// A processor's place, counted along the rows from the top left.
pub type Id = Int where 0 <= it < count

// The processor that feeds the beam.
pub const corner: Id = 0

pub type Side = up | down | left | right

pub table opposite(side: Side) -> Side {
  :up    => :down
  :down  => :up
  :left  => :right
  :right => :left
}

// Returns none at the edge of the grid, which doesn't wrap around.
pub fn neighbor(id: Id, side: Side) -> Id? {
  spec row = id / width + Int(side == :down) - Int(side == :up)
  spec column = id % width + Int(side == :right) - Int(side == :left)
  claim (result is not none) == (0 <= row < width and 0 <= column < width)
  claim if result is some(other) { other == row * width + column }

  match side {
    :up => if id >= width { id - width } else { none }
    :down => if id < count - width { id + width } else { none }
    :left => if id % width > 0 { id - 1 } else { none }
    :right => if id % width < width - 1 { id + 1 } else { none }
  }
}

pub proof fn neighbors_face_each_other(id: Id, side: Side) {
  claim if neighbor(id, side) is some(other) {
    other != id and neighbor(other, opposite(side)) == id
  }
}

// Processors are named like a spreadsheet's cells, from A1 to F6.
pub fn name(id: Id) -> Text { "{Char('A' + u8(id % width))}{id / width + 1}" }

pub fn from_name(word: Str) -> Id? {
  [letter, digit] = word.lower_ascii().into_bytes() else return none
  if letter is not 'a'..='f' or digit is not '1'..='6' { return none }
  Int(digit - '1') * width + Int(letter - 'a')
}

// A set of processors, in which bit n stands for the one whose id is n.
pub type Mask = u64

pub const everyone: Mask = (1 << count) - 1
const left_column: Mask = 0b000001_000001_000001_000001_000001_000001
const right_column: Mask = left_column << (width - 1)

pub inline fn has(mask: Mask, id: Id) -> Bool { (mask >> id) & 1 == 1 }

pub inline fn only(id: Id) -> Mask { u64(1) << id }

pub inline fn adding(mask: Mask, id: Id) -> Mask {
  claim every other in 0..count { has(result, other) == (other == id or has(mask, other)) } by bits

  mask | only(id)
}

pub inline fn without(mask: Mask, id: Id) -> Mask {
  claim every other in 0..count { has(result, other) == (other != id and has(mask, other)) } by bits

  mask & ~only(id)
}

// Removes the lowest id from a mask that isn't empty, and returns it.
pub inline fn pop(edit mask: Mask) -> Id {
  proved require 0 < mask <= everyone
  claim has(old mask, result) and mask < old mask by bits
  claim every id in 0..count { id >= result or not has(old mask, id) } by bits
  claim every id in 0..count { has(mask, id) == (id != result and has(old mask, id)) } by bits

  lowest = mask.trailing_zeros()
  mask &= mask - 1
  lowest
}

// Returns the processors whose neighbor on that side is in the mask.
pub inline fn facing(mask: Mask, side: Side) -> Mask {
  claim every id in 0..count {
    has(result, id) == (neighbor(id, side) is some(other) and has(mask, other))
  }

  match side {
    :up => (mask <<% width) & everyone
    :down => (mask & everyone) >> width
    :left => (mask <<% 1) & (everyone & ~left_column)
    :right => (mask >> 1) & (everyone & ~right_column)
  }
}
