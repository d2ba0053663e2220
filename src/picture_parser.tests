import random
import ./display
import ./pixel { color_count }
import ./plain_frame
import ./window { Window }

fn rows_of(picture: Picture) -> plain_frame.Rows {
  var view = Window.on_target(picture), rows: plain_frame.Rows = []
  for band in 0..view.band_count() {
    _ = view.move_to(band)
    for row in 0..view.rows {
      rows.push(view.pixels.chunk(row, picture.width).map(color => u8(color)))
    }
  }

  rows
}

fn mistake_in(text: Str) -> Text {
  _ = parse(text) catch e { return "{e.line}: {e.message}" }
  "none"
}

test "a picture has its timing and its rows" {
  picture = parse("# a face\npace 2\nblank 65535\r\n\n  .0aF  # hair\n1234\n")
  expect picture.timing == Timing { lead: 16, pace: 2, blank: 65_535 }
  expect picture.width == 4 and rows_of(picture) == [[0, 0, 10, 15], [1, 2, 3, 4]]
}

test "a color's symbol reads back" (color: Color) {
  expect rows_of(parse("{Char(display.symbol(color))}")) == [[color]]
}

test "each mistake in a picture names its line" {
  expect mistake_in("pace 3\n") == "1: the picture has no pixels"
  expect mistake_in("12\n123") == "2: this row is 3 wide, and the first is 2"
  expect mistake_in("lead 1\nlead 1") == "2: lead is given twice"
  expect mistake_in(each("1g", "1 2", "speed 3", "é"))
    == "1: expected lead, pace, blank, color or a row of hex digits and periods"
  expect mistake_in("pace {each("", "0", "65536", "-1", "1 2", "9".repeat(30))}")
    == "1: pace takes a number of cycles from 1 to 65535"
  expect mistake_in("lead 65536") == "1: lead takes a number of cycles from 0 to 65535"
}

test "whichever keyword of a good picture is mistyped, the hint names it" (seed: u64) {
  var rng = random.new(seed)
  for line in plain_frame.random_picture(edit rng, 1, 1).lines() {
    [keyword, _, ..] = line.cut('#').0.words().list() else continue
    expect mistake_in("x{line}").contains(keyword)
  }
}

test "damaged text is read or refused, without a panic" (position: u8, byte: u8?) {
  var text = copy "lead 0 # now\npace 12\nblank 3\n.1f\nA0.\n".bytes
  at = Int(position) % text.size
  if byte is some(new) { text[at] = new } else { text.truncate(at) }
  _ = mistake_in(text.utf8_lossy())
}

fn parse_in_pieces(text: [u8], piece_size: Size) -> Picture {
  var parser = Parser.new(), at = 0
  {
    for end in 0..text.size by piece_size { at += parser.add_lines(text[at..end]) }
    parser.finish(text[at..])
  } catch NotUtf8(_) {
    panic("a piece was taken to end a line")
  }
}

fn expect_plain_answer(text: Str, piece_size: Size) {
  wanted = plain_frame.parse(text) catch mistake {
    _ = parse_in_pieces(text, piece_size) catch e {
      expect e == mistake
      return
    }

    panic("this should have been refused")
  }

  found = parse_in_pieces(text, piece_size)
  expect found.timing == wanted.timing
  expect rows_of(found) == wanted.rows
  for pixel in 0..=color_count {
    usual = Int(Palette.usual().rgb(u8(pixel)))
    expect found.palette.rgb(u8(pixel)) == (wanted.colors.get(u8(pixel)) else usual)
  }
}

test "any file, whole or damaged, reads as the plain parser reads it" (seed: u64) {
  var rng = random.new(seed)
  (width, height) = (1 + rng.below(100), 1 + rng.below(40))
  var text = plain_frame.random_picture(edit rng, width, height).into_bytes()
  for _ in 0..rng.below(3) {
    text[rng.below(text.size)] = "\n\r #g0/:@G`\u{b}"[rng.below(12)]
  }

  expect_plain_answer(text.utf8_lossy(), 1 + rng.below(2000))
}

test "a picture of several bands reads as the plain parser reads it" {
  (width, height) = each((3, 9001), (32, 1024), (33, 777), (9001, 5))
  var rng = random.new(each(1, 2, 3))
  expect_plain_answer(plain_frame.random_picture(edit rng, width, height), 20_000)
}

test "every character, at each edge of a vector, reads as the plain parser reads it" {
  row = "1".repeat(40)
  for code in 0..256 {
    for column in [0, 31, 32, 39] {
      odd_row = "{row[..column]}{Char(u8(code))}{row[column + 1..]}"
      expect_plain_answer("{row}\n{odd_row}\n{row}\n{row}", 1000)
    }
  }
}

test "every short line, wherever it is, reads as the plain parser reads it" {
  symbols = ["", "1", ".", "#", "g", " ", "\r"]
  start = each(symbols) + each(symbols)
  for third in symbols {
    for fourth in symbols {
      line = start + third + fourth
      for text in [line, "\u{feff}{line}\n12", "12\n{line}\r\n{"12\n".repeat(20)}", "12\n{line}"] {
        expect_plain_answer(text, 1000)
      }
    }
  }
}

test "every character beside a # reads as the plain parser reads it" {
  odd = Char(u8(each(0..256)))
  for line in ["#{odd}", "{odd}#", "{odd}##", "1{odd}#", "##{odd}x"] {
    expect_plain_answer("1\n{line}\n", 1000)
  }
}

test "every character, at each place in a color line, reads as the plain parser reads it" {
  line = "color 3 ff00fe "
  at = each(0..line.size)
  for code in 0..256 {
    expect_plain_answer("color a 123456\n1\n{line[..at]}{Char(u8(code))}{line[at + 1..]}\n1", 1000)
  }
}

// One that's a single pixel wide can't be told from comments.
test "a drawing is read whole, or refused at the first row that has a #" (seed: u64) {
  var rng = random.new(seed)
  (width, height) = (2 + rng.below([3, 100][rng.below(2)]), 1 + rng.below(40))
  var rows = List.filled_by(height, _ => List.filled_by(width, _ => ".09afAF"[rng.below(7)]))
  for _ in 0..rng.below(4) {
    edit row = rows[rng.below(height)]
    for _ in 0..=rng.below(2 * width) { row[rng.below(width)] = '#' }
  }

  margin = ["", "", " \t"][rng.below(3)]
  ending = ["\n", "\r\n", " # note\n"][rng.below(3)]
  text = rows.map(row => margin + row.utf8_lossy()).join(ending)
  first_with_hash = rows.find_where(row => row.has('#'))
  picture = parse_in_pieces(text, 1 + rng.below(2000)) catch e {
    expect e.line - 1 == first_with_hash
    return
  }

  expect picture.width == width and picture.height == height and first_with_hash is none
}

// If each of these cost as much as a row, this would be far over a test's limit on steps.
test "lines with no pixels are quick to read, however wide the rows around them are" {
  filler = each("", " ", "#", "# 12 é") + each("\n", "\r\n")
  row = "1".repeat(1 << 20)
  picture = parse("{row}\n{filler.repeat(1 << 16)}{row}")
  expect picture.width == row.size and picture.height == 2
}

test "a color line sets one digit, wherever it stands" {
  picture = parse("color . 000000 # night\n.1\n\tcolor  B\t00FF7f#leaf\r\n23\ncolor f fe00ff")
  var wanted = Palette.usual()
  expect wanted.set(0, 0) and wanted.set(11, 0x00ff7f) and wanted.set(15, 0xfe00ff)
  expect picture.palette == wanted and rows_of(picture) == [[0, 1], [2, 3]]
}

test "a color line of the wrong form is refused, and shown the right one" {
  bad_counts = ["", "3", "8b5a2b", "3 8b5a2b 1", "3 8b 5a 2b", "3 #8b5a2b", "# 8b5a2b"]
  bad_symbols = ["10", "03", "..", "g", "!", "é"].map(symbol => "{symbol} 8b5a2b")
  bad_digits = [
    "fff", "8b5a2", "08b5a2b", "8b5a2g", "8b5a2.", "+b5a2b", "0x5a2b", "8b_a2b", "8b5aé",
  ]
  for rest in bad_counts.map(words => "{words}")
      + bad_symbols
      + bad_digits.map(digits => "3 {digits}") {
    expect mistake_in("1\ncolor {rest}\n1")
      == "2: color takes one symbol and six hex digits with no #, as in color 3 8b5a2b"
  }
}

test "a digit has one color line at most, however it's spelled" {
  expect mistake_in("color 0 000000\n1\ncolor . 000000") == "3: color 0 is given twice"
  expect mistake_in("color f ffffff\ncolor F 123456\n1") == "2: color f is given twice"
}

test "colors alone aren't a picture" {
  expect mistake_in("color 1 123456\n") == "1: the picture has no pixels"
}
