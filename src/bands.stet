// Keeps pixels in little memory, as bands that fit in the computer's cache. A byte holds two
// colors, and a band that comes again is kept only once.
import ./pixel { Pixel, late }

pub const most_band_pixels = 16_384

// The answer is even, since a line in color shows two rows.
pub fn rows_per_band(width: Size) -> Size {
  require width > 0
  claim result >= 2
  claim never panics
  claim terminates

  var rows = 2
  while 2 * rows * width <= most_band_pixels { rows *= 2 }
  rows
}

// A late pixel doesn't fit in half a byte.
type Band = packed(List<u8>) | unpacked(List<Pixel>)

spec fn Band.pixels(self) -> [Pixel] {
  match self {
    :packed(bytes) => bytes.map<Pixel>(byte => byte % 16) + bytes.map<Pixel>(byte => byte / 16)
    :unpacked(pixels) => pixels
  }
}

pub type Bands {
  pub readonly ids: List<u32> = [],  // in order; two that are equal have the same pixels
  by_id: List<Band> = [],
  by_fingerprint: Map<u64, u32> = Map(),
}
  claim every id in @ids { id < @by_id.size }

pub spec fn Bands.pixels_of(self, id: Int) -> [Pixel] {
  opaque

  if 0 <= id < @by_id.size { @by_id[id].pixels() } else { [] }
}

// The pixels that were pushed in this turn.
pub spec fn Bands.pushed(self, index: Int) -> [Pixel] {
  if 0 <= index < @ids.size { @pixels_of(@ids[index]) } else { [] }
}

pub fn Bands.new() -> Bands { Bands {} }

pub fn Bands.push(edit self, pixels: [Pixel]) {
  require pixels.size % 2 == 0
  claim @ids.size == old @ids.size + 1 and @pushed(old @ids.size) == pixels
  claim every index in 0..old @ids.size { @pushed(index) == (old self).pushed(index) }

  band = pack(pixels)
  if @ids.last() is some(id) and @by_id[id] == band { return @ids.push(id) }

  key = match band {
    :packed(bytes) => fingerprint(bytes)
    :unpacked(bytes) => fingerprint(bytes)
  }

  if @by_fingerprint.get(key) is some(id) and @by_id[id] == band { return @ids.push(id) }

  @by_fingerprint[key] = u32(@by_id.size)
  @ids.push(u32(@by_id.size))
  @by_id.push(band)
}

// Fills the buffer with a band's pixels, from this offset on.
pub fn Bands.read(self, id: u32, offset: Size, edit buffer: [Pixel]) {
  claim buffer.size == 0 or offset + buffer.size <= @pixels_of(id).size
  claim every at in 0..buffer.size { buffer[at] == @pixels_of(id)[offset + at] }

  match @by_id[id] {
    :packed(bytes) => unpack(bytes, offset, edit buffer)
    :unpacked(pixels) => buffer.copy_from(pixels[offset..offset + buffer.size])
  }
}

// A color shares its byte with the one half a band later, so that no vector needs shuffling.
simd fn pack(pixels: [Pixel]) -> Band {
  proved require pixels.size % 2 == 0
  claim result.pixels() == pixels

  half = pixels.size / 2
  var bytes = List.filled(half, u8(0)), all_bits: u8 = 0
  for at in 0..half {
    invariant if all_bits < late {
      every k in 0..at {
        bytes[k] % 16 == pixels[k] and bytes[k] / 16 == pixels[half + k]
      }
    }

    bytes[at] = pixels[at] | (pixels[half + at] <<% 4)
    all_bits |= pixels[at] | pixels[half + at]
  }

  if all_bits < late { :packed(bytes) } else { :unpacked(pixels) }
}

simd fn unpack(bytes: [u8], offset: Size, edit buffer: [Pixel]) {
  claim buffer.size == 0 or offset + buffer.size <= 2 * bytes.size
  claim every at in 0..buffer.size {
    buffer[at]
      == if offset + at < bytes.size {
        bytes[offset + at] % 16
      } else {
        bytes[offset + at - bytes.size] / 16
      }
  }

  (half, end) = (bytes.size, offset + buffer.size)
  early = bytes[min(offset, half)..min(end, half)]
  later = bytes[max(offset, half) - half..max(end, half) - half]
  for at in 0..early.size { buffer[at] = early[at] & 15 }
  for at in 0..later.size { buffer[early.size + at] = later[at] >> 4 }
}

// Fletcher's checksum, in each lane. Two bands that collide only miss a chance to share memory.
simd fn fingerprint(bytes: [u8]) -> u64 {
  var sums = [u64(0); 4], totals = [u64(0); 4]
  for block in 0..bytes.size / 32 {
    words = bytes[32 * block..][..32]
    for k in 0..4 { sums[k] +%= words.load_le64(8 * k) }
    for k in 0..4 { totals[k] +%= sums[k] }
  }

  var hash: u64 = 0
  for total in totals {
    hash = (hash.rotate_left(29) ^ total) *% 0x9e37_79b9_7f4a_7c15
  }

  hash
}
