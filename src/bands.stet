// Keeps a picture's colors in little memory, as bands of rows that fit in a processor's cache.
// A byte holds two colors, and a band that comes again is kept only once.
import ./pixel { Pixel }

const most_band_pixels = 16_384

// The answer is even, since a line in color shows two rows.
pub fn rows_per_band(width: Size) -> Size {
  require width > 0

  var rows = 2
  while 2 * rows * width <= most_band_pixels { rows *= 2 }
  rows
}

pub type Bands {
  pub readonly ids: List<u32> = [],  // from the top down; two that are equal have the same colors
  packed: List<List<u8>> = [],       // by id
  by_fingerprint: Map<u64, u32> = Map(),
  scratch: List<u8> = [],
}

pub fn Bands.new() -> Bands { Bands {} }

pub fn Bands.push(edit self, colors: [u8]) {
  require colors.size % 2 == 0

  @scratch.grow_to(colors.size / 2, 0)
  @scratch.truncate(colors.size / 2)
  pack(colors, edit @scratch)
  if @ids.last() is some(id) and @packed[id] == @scratch { return @ids.push(id) }

  key = fingerprint(@scratch)
  if @by_fingerprint.get(key) is some(id) and @packed[id] == @scratch { return @ids.push(id) }

  @by_fingerprint[key] = u32(@packed.size)
  @ids.push(u32(@packed.size))
  @packed.push(@scratch.take())
}

// Puts a band's colors at the start of the buffer.
pub simd fn Bands.unpack(self, id: u32, edit colors: [Pixel]) {
  packed = @packed[id][..]
  edit first_half = colors[..packed.size]
  for at in 0..packed.size { first_half[at] = packed[at] & 15 }
  edit second_half = colors[packed.size..][..packed.size]
  for at in 0..packed.size { second_half[at] = packed[at] >> 4 }
}

// A color shares its byte with the one half a band later, so that no vector needs shuffling.
simd fn pack(colors: [u8], edit packed: [u8]) {
  require colors.size == 2 * packed.size

  second_half = colors[packed.size..]
  for at in 0..packed.size { packed[at] = colors[at] | (second_half[at] <<% 4) }
}

// Fletcher's checksum, in each lane. Two bands that collide only miss a chance to share memory.
simd fn fingerprint(bytes: [u8]) -> u64 {
  var sums = [u64(0); 4], totals = [u64(0); 4]
  for block in 0..bytes.size / 32 {
    words = bytes[32 * block..][..32]
    for k in 0..4 { sums[k] +%= words.load_le64(8 * k) }
    for k in 0..4 { totals[k] +%= sums[k] }
  }

  var hash: u64 = 0
  for total in totals {
    hash = (hash.rotate_left(29) ^ total) *% 0x9e37_79b9_7f4a_7c15
  }

  hash
}
