import ./picture
import ./screen { Screen }

fn lines_of(rows: [List<Pixel>], style: Style) -> List<Text> {
  var screen = Screen.new()
  for row in rows { screen.extend(row) }
  target = picture.parse("{"0".repeat(rows[0].size)}\n".repeat(rows.size))
  var bytes = List<u8>()
  print([Window.on_result(screen, target)], 0, style, piece => bytes.extend(piece))
  bytes.lines().map(line => line.utf8_lossy())
}

test "no two pixels look alike, so none can pass for a late one" {
  pixels = List.filled_by<Pixel>(17, number => u8(number))
  expect Set.of(pixels.map(rgb)).size == 17 and Set.of(pixels.map(symbol)).size == 17
}

test "in color, a line holds two rows, and an odd last row has no background" {
  white: Pixel = 15
  screen: List<List<Pixel>> = [[white, white, white], [late, late, white], [late, 0, 0]]
  expect lines_of(screen, :text) == ["fff", "!!f", "!.."]
  expect lines_of(screen, :color).map(line => line.replace("\u{1b}", "^")) == [
    "^[38;2;255;255;255;48;2;255;0;255m▀▀^[38;2;255;255;255;48;2;255;255;255m▀^[0m",
    "^[38;2;255;0;255m▀^[38;2;20;18;31m▀▀^[0m",
  ]
}
