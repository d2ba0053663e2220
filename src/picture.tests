fn mistake_in(text: Str) -> Text {
  _ = parse(text) catch e { return "{e.line}: {e.message}" }
  "none"
}

test "a picture has its timing and its rows" {
  picture = parse("# a face\npace 2\nblank 65535\r\n\n  .0aF  # hair\n1234\n")
  expect picture.timing == Timing { lead: 16, pace: 2, blank: 65_535 }
  expect picture.width == 4 and picture.rows == [[0, 0, 10, 15], [1, 2, 3, 4]]
}

test "a color's symbol reads back" (color: Color) {
  expect parse("{Char(symbol(color))}").rows == [[color]]
}

test "each mistake names its line" {
  expect mistake_in("pace 3\n") == "1: the picture has no pixels"
  expect mistake_in("12\n123") == "2: this row is 3 wide, and the first is 2"
  expect mistake_in("lead 1\nlead 1") == "2: lead is given twice"
  expect mistake_in(each("1g", "1 2", "speed 3", "é"))
    == "1: expected lead, pace, blank or a row of hex digits and periods"
  expect mistake_in("pace {each("", "0", "65536", "-1", "1 2", "9".repeat(30))}")
    == "1: pace takes a number of cycles from 1 to 65535"
  expect mistake_in("lead 65536") == "1: lead takes a number of cycles from 0 to 65535"
}

test "damaged text is read or refused, without a panic" (position: u8, byte: u8?) {
  var text = copy "lead 0 # now\npace 12\nblank 3\n.1f\nA0.\n".bytes
  at = Int(position) % text.size
  if byte is some(new) { text[at] = new } else { text.truncate(at) }
  _ = mistake_in(text.utf8_lossy())
}
