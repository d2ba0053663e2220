import ./capture { printed }
import ./picture_parser
import ./screen { Screen }

fn lines_of(rows: [List<Pixel>], style: Style, palette: Palette = Palette.usual()) -> List<Text> {
  var screen = Screen.new()
  for row in rows { screen.extend(row) }
  target = picture_parser.parse("{"0".repeat(rows[0].size)}\n".repeat(rows.size))
  text = printed(write => print([Window.on_result(screen, target)], 0, style, palette, write))
  text.lines().map(line => "{line}")
}

test "no two pixels look alike, so none can pass for a late one" {
  pixels = List.filled_by<Pixel>(17, number => u8(number))
  expect Set.of(pixels.map(pixel => Palette.usual().rgb(pixel))).size == 17
  expect Set.of(pixels.map(symbol)).size == 17
}

test "in color, a line holds two rows, and an odd last row has no background" {
  white: Pixel = 15
  screen: List<List<Pixel>> = [[white, white, white], [late, late, white], [late, 0, 0]]
  expect lines_of(screen, :text) == ["fff", "!!f", "!.."]
  expect lines_of(screen, :color).map(line => line.replace("\u{1b}", "^")) == [
    "^[38;2;255;255;255;48;2;255;0;255m▀▀^[38;2;255;255;255;48;2;255;255;255m▀^[0m",
    "^[38;2;255;0;255m▀^[38;2;20;18;31m▀▀^[0m",
  ]
}

test "a palette changes just the colors that were set, and never to the error color" {
  var palette = Palette.usual()
  expect palette.set(3, 0x8b5a2b)
  expect not palette.set(0, 0xff00ff)
  screen: List<List<Pixel>> = [[3, 0], [late, 3], [3, 3]]
  expect lines_of(screen, :text, palette) == ["3.", "!3", "33"]
  expect lines_of(screen, :color, palette).map(line => line.replace("\u{1b}", "^")) == [
    "^[38;2;139;90;43;48;2;255;0;255m▀^[38;2;20;18;31;48;2;139;90;43m▀^[0m",
    "^[38;2;139;90;43m▀▀^[0m",
  ]
}
