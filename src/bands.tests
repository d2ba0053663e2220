import ./pixel { Color, late }

test "bands come back as they went in" (halves: List<List<Color>>, order: List<u8>) {
  if halves.is_empty() { return }
  all = order.map(pick => {
    half = halves[Int(pick) % halves.size].map(color => u8(color))
    half + half.reversed()
  })

  var bands = Bands.new()
  for colors in all { bands.push(colors) }
  for index, colors in all {
    var found = List<Pixel>.filled(colors.size, late)
    bands.unpack(bands.ids[index], edit found)
    expect found.map(color => u8(color)) == colors
  }
}

test "a band that comes again is kept once" {
  var bands = Bands.new()
  for color in [u8(1), 2, 2, 1, 3, 2] { bands.push(List.filled(128, color)) }
  expect bands.ids == [0, 1, 1, 0, 2, 1] and bands.packed.size == 3
}

test "a band has an even number of rows, however wide they are" {
  expect [1, 48, 4096, 1 << 30].map(width => rows_per_band(width)) == [16_384, 256, 4, 2]
}
