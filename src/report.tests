import random
import ./capture { printed }
import ./picture_parser
import ./plain
import ./plain_frame

// The targets were worked out from formulas, and not by running the machine.
const examples = embed "../examples/"

fn example(name: Str) -> Text {
  found = examples.first_where(file => file.0 == name) else panic("there's no such example")
  found.1.utf8_lossy()
}

fn report_of(frame: Frame, style: Style = :text) -> Text {
  printed(write => print(frame, style, write))
}

fn run_example(programs: Str, target: Str) -> Frame {
  frames.run(assembler.assemble(example(programs)).programs, picture_parser.parse(example(target)))
}

test "each example draws its picture, with nobody stuck" {
  name = each("stripes", "carpet", "sunset")
  frame = run_example("{name}.asm", "{name}.pic")
  expect frame.score.is_match() and not report_of(frame).contains("waits")
}

test "the gridlock example stops after 151 pixels, in a chain of four" {
  expected = """
    Deadlock since cycle 922:
      A1 waits to receive from A2
      A2 waits to receive from B2
      B2 waits to receive from B1
      B1 waits to receive from A1

    """
  frame = run_example("gridlock.asm", "stripes.pic")
  expect not frame.score.is_match() and report_of(frame).ends_with(expected)
  expect report_of(frame).contains("Right pixels: 151 of 396\nLate pixels:  245,")
}

test "every deadlock and every hopeless wait is listed, from A1 to F6" {
  programs = assembler.assemble("""
    [A1 C3] get right
    [D3] add 1, get left
    [A5] put down
    [A6 F6] put up
    [F5] halt
    """).programs
  expected = """
    Deadlock since cycle 1:
      C3 waits to receive from D3
      D3 waits to receive from C3
    Deadlock since cycle 0:
      A5 waits to send to A6
      A6 waits to send to A5

    A1 waits to receive from B1, which has no program.
    F6 waits to send to F5, which has halted.

    """
  expect report_of(frames.run(programs, picture_parser.parse("1")))
    .ends_with("7 processors\n\n{expected}")
}

test "a wide target goes below the result" {
  nobody = assembler.assemble("").programs
  expect report_of(frames.run(nobody, picture_parser.parse("1".repeat(38)))).lines()[1].size == 79
  expect report_of(frames.run(nobody, picture_parser.parse("1".repeat(39))))
    .starts_with("Result\n{"!".repeat(39)}\n\nTarget\n{"1".repeat(39)}\n\n")
}

fn expect_plain_report(programs: Programs, text: Str, style: Style) {
  target = plain_frame.parse(text)
  var machine = Machine.new(programs)
  drawn = plain_frame.sweep(edit machine, target.timing, target.rows[0].size, target.rows.size)

  frame = frames.run(programs, picture_parser.parse(text))
  expected = plain_frame.report(drawn, target, style == :color)
  expect report_of(frame, style).cut_text("Waiting").0 == expected
  expect frame.score.is_match() == (drawn == target.rows)
}

test "the pictures and the summary are the plain ones" (seed: u64, style: Style) {
  var rng = random.new(seed)
  programs = plain.random_programs(seed)
  (width, height) = (1 + rng.below(70), 1 + rng.below(12))
  expect_plain_report(programs, plain_frame.random_picture(edit rng, width, height), style)
}

test "a report with runs of one color, of every length, is the plain one" {
  text = List.filled_by(70, size => ["c", "d"][size % 2].repeat(size)).join("")
  expect_plain_report(assembler.assemble("").programs, "{text}\n".repeat(3), :color)
}

test "a report of several bands is the plain one, whether or not they repeat" {
  programs = assembler.assemble(example(each("stripes.asm", "gridlock.asm"))).programs
  rows = "0123456789abcdef0123456789abcdef\n".repeat(1100)
  expect_plain_report(programs, "{rows}{"1".repeat(32)}\n{rows}", each(Style.all))
}

test "a report whose bands are too long for one write is the plain one" {
  rows = "{"cd".repeat(12_000)}\n".repeat(4)
  expect_plain_report(assembler.assemble("").programs, rows, :color)
}
