test "bands come back as they went in" (halves: List<List<Pixel>>, order: List<u8>, cut: u8) {
  if halves.is_empty() { return }
  all = order.map(pick => {
    half = halves[Int(pick) % halves.size]
    half + half.reversed()
  })

  var bands = Bands.new()
  for pixels in all { bands.push(pixels) }
  for index, pixels in all {
    var found = List<Pixel>.filled(pixels.size, late)
    offset = Int(cut) % (pixels.size + 1)
    bands.read(bands.ids[index], 0, edit found[..offset])
    bands.read(bands.ids[index], offset, edit found[offset..])
    expect found == pixels
  }
}

test "a band that comes again is kept once" {
  var bands = Bands.new()
  for color in [u8(16), 2, 2, 16, 3, 2] { bands.push(List<Pixel>.filled(128, color)) }
  expect bands.ids == [0, 1, 1, 0, 2, 1] and bands.by_id.size == 3
}

test "a band has an even number of rows, however wide they are" {
  expect [1, 48, 4096, 1 << 30].map(width => rows_per_band(width)) == [16_384, 256, 4, 2]
}
