test "no two pixels look alike, so none can pass for a late one" {
  pixels = List.filled_by(16, color => Pixel.drawn(u8(color))) + [Pixel.late]
  expect Set.of(pixels.map(rgb)).size == 17 and Set.of(pixels.map(symbol)).size == 17
}

test "in color, a line holds two rows, and an odd last row has no background" {
  white = Pixel.drawn(15)
  screen: Screen = [[white, white, white], [:late, :late, white], [:late, :drawn(0), :drawn(0)]]
  expect lines(screen, :text) == ["fff", "!!f", "!.."]
  expect lines(screen, :color).map(line => line.replace("\u{1b}", "^")) == [
    "^[38;2;255;255;255;48;2;255;0;255m▀▀^[38;2;255;255;255;48;2;255;255;255m▀^[0m",
    "^[38;2;255;0;255m▀^[38;2;20;18;31m▀▀^[0m",
  ]
}
