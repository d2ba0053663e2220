import random

test "what's written is the bands in order, however they're repeated" (seed: u64) {
  var rng = random.new(seed), out = Page.new()
  var written = List<u8>(), expected = List<u8>(), band = List<u8>()
  for number in 0..12 {
    if rng.below(4) == 0 or not out.repeat_band() {
      band.clear()
      out.begin_band()
      for block in 0..1 + rng.below([3, 300, 1400][rng.below(3)]) {
        bytes = [u8.wrap(number + block); 1024]
        out.make_room(piece => written.extend(piece))
        out.put(bytes, 1000)
        band.extend(bytes[..1000])
      }
    }

    out.end_band(piece => written.extend(piece))
    expected.extend(band)
  }

  out.flush(piece => written.extend(piece))
  expect written == expected
}
