// What a programs file can and can't put in the output.
import random
import server/scenarios { CommandResult }
import ./display
import ./main { expect_added, run_on }

test "a label's control characters are spelled out, and labels that look alike still differ"
    with scenarios {
  programs =
    "[A1] jmp \u{1b}c\n\u{1b}c: jz \u{9b}2J\n\u{9b}2J: jz été\nété: jz \\x1bc\n\\x1bc: put beam\n"
  added = """
    The first late pixel was due on cycle 1, and ready on cycle 4.
    Held up from cycle 0 to 3 by:
      A1 1.1 jmp \\x1bc: 1
      A1 2.1 jz \\xc2\\x9b2J: 1
      A1 3.1 jz été: 1
      A1 4.1 jz \\x1bc: 1

    Cycle 0
      A1 a=0   x=0   y=0   1.1 jmp \\x1bc
    Cycle 1: row 0, column 0 is late
      A1 a=0   x=0   y=0   2.1 jz \\xc2\\x9b2J
    Cycle 2
      A1 a=0   x=0   y=0   3.1 jz été
    Cycle 3
      A1 a=0   x=0   y=0   4.1 jz \\x1bc
    Cycle 4
      A1 a=0   x=0   y=0   5.1 put beam (waits for the beam)

    """
  expect_added(programs, "lead 1\n..\n", "--why --log 0-4", added)
}

// Any characters, from the ranges that have the control characters and the direction marks.
fn odd_text(edit rng: random.Rng, size: Size) -> Text {
  ranges = [(0, 0x20), (0x7e, 0x24), (0x61b, 3), (0x200d, 4), (0x2027, 9), (0x2065, 6)]
  var text = ""
  for _ in 0..size {
    (first, count) = ranges[rng.below(ranges.size)]
    text.push_char(Char.of(u32(first + rng.below(count))) else panic("none is a surrogate"))
  }

  text
}

fn is_safe_to_show(outcome: CommandResult) -> Bool {
  (outcome.stdout + outcome.stderr).chars.all(char => char == '\n' or not char.is_unsafe_to_print())
}

test "any label is shown just as an error message shows it" (seed: u64) with scenarios {
  var rng = random.new(seed)
  label = "L{odd_text(edit rng, 40).words().list().join("")}\\é\""
  refusal = run_on("[A1] jmp {label}", ".")
  [_, _, shown, _] = refusal.stderr.split('\'').list() else panic("the label is in quotes")
  expect is_safe_to_show(refusal)
  for style in display.Style.all {
    outcome = run_on("[A1] {label}: jmp {label}", ".", "--why --log 0 --style {style.name}")
    expect outcome.stdout.ends_with(
      "by:\n  A1 1.1 jmp {shown}: 17\n\nCycle 0\n  A1 a=0   x=0   y=0   1.1 jmp {shown}\n"
    )
  }
}

test "no part of a programs file puts a control character in the output" with scenarios {
  text = "[A1] L: add 1, jz L, jmp L # c\n[B1] halt"
  for at in 0..text.size {
    var rng = random.new(u64(at))
    for _ in 0..8 {
      programs = text.replace(text[at..at + 1], text[at..at + 1] + odd_text(edit rng, 2))
      expect is_safe_to_show(run_on(programs, ".", "--why --log 0-16"))
    }
  }
}
