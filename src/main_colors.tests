// A picture's own colors.
import random
import server/scenarios { CommandResult }
import ./display
import ./main { refused, run_on, waiting_table }
import ./plain_frame

// Shows the escape character as ^.
fn legible(outcome: CommandResult) -> CommandResult {
  CommandResult { ..outcome, stdout: outcome.stdout.replace("\u{1b}", "^") }
}

test "a picture's colors replace just those digits' usual ones" with scenarios {
  target = "color . 000000   # night\ncolor 3 8b5a2b   # bark\n.1\n23\n"
  expected = """
    Result
    ^[38;2;0;0;0;48;2;122;37;72m▀^[38;2;59;31;74;48;2;139;90;43m▀^[0m

    The picture matches.
    Right pixels: 4 of 4
    Late pixels:  0
    Wrong pixels: 0

    {waiting_table([("A1", 22)], out_of: 29, bytes: 3)}

    """
  outcome = run_on("[A1] put beam, add 1\n", target, "--style color")
  expect legible(outcome) == CommandResult { stdout: expected }
}

test "colors may be set between and after the rows, in either case" with scenarios {
  target = "ab\ncolor B 00FF7f\ncd\nef\ncolor f 102030"
  expected = """
    Result
    ^[38;2;29;78;137;48;2;95;188;240m▀^[38;2;0;255;127;48;2;180;230;245m▀^[0m
    ^[38;2;138;147;166m▀^[38;2;16;32;48m▀^[0m

    The picture matches.
    Right pixels: 6 of 6
    Late pixels:  0
    Wrong pixels: 0

    {waiting_table([("A1", 20)], out_of: 37, bytes: 6)}

    """
  outcome = run_on("[A1] get 10\nagain: put beam, add 1, jmp again\n", target, "--style color")
  expect legible(outcome) == CommandResult { stdout: expected }
}

test "two digits that look the same still differ, in the result and the target" with scenarios {
  target = "color 1 404040\ncolor 2 808080\ncolor 7 808080\n171\n"
  expected = """
    Result   Target
    ^[38;2;64;64;64m▀^[38;2;128;128;128m▀^[38;2;196;55;63m▀^[0m      ^[38;2;64;64;64m▀^[38;2;128;128;128m▀^[38;2;64;64;64m▀^[0m

    The picture doesn't match.
    Right pixels: 1 of 3
    Late pixels:  0
    Wrong pixels: 2, first at row 0, column 1 (cycle 20): color 2 should be 7

    {waiting_table([("A1", 19)], out_of: 25, bytes: 3)}

    """
  outcome = run_on("[A1] add 1, put beam\n", target, "--style color")
  expect legible(outcome) == CommandResult { exit_code: 1, stdout: expected }
}

test "a late pixel is still magenta among a picture's own colors" with scenarios {
  target = "pace 1\ncolor 1 8b5a2b\ncolor 2 228b22\n12\n34\n"
  expected = """
    Result   Target
    ^[38;2;139;90;43;48;2;34;139;34m▀^[38;2;255;0;255;48;2;255;0;255m▀^[0m       ^[38;2;139;90;43;48;2;196;55;63m▀^[38;2;34;139;34;48;2;239;113;53m▀^[0m

    The picture doesn't match.
    Right pixels: 1 of 4
    Late pixels:  2, first at row 0, column 1 (cycle 17)
    Wrong pixels: 1, first at row 1, column 0 (cycle 18): color 2 should be 3

    {waiting_table([("A1", 15)], out_of: 20, bytes: 3)}

    The first late pixel was due on cycle 17, and ready on cycle 18.
    Held up from cycle 17 to 17 by:
      A1 1.1 add 1: 1

    """
  outcome = run_on("[A1] add 1, put beam\n", target, "--style color --why")
  expect legible(outcome) == CommandResult { exit_code: 1, stdout: expected }
}

test "the text style and the log ignore a picture's colors" with scenarios {
  target = "color 0 ffffff\n.1\ncolor 1 000000\n"
  expected = """
    Result
    .1

    The picture matches.
    Right pixels: 2 of 2
    Late pixels:  0
    Wrong pixels: 0

    {waiting_table([("A1", 18)], out_of: 21, bytes: 3)}

    Cycle 20: row 0, column 1 is 1
      A1 a=1   x=0   y=0   1.1 put beam (sends 1 to the beam)

    """
  outcome = run_on("[A1] put beam, add 1\n", target, "--style text --log 20")
  expect outcome == CommandResult { stdout: expected }
}

test "a bad color line is refused with its line" with scenarios {
  bad_form = "color takes one symbol and six hex digits with no #, as in color 3 8b5a2b"
  counter = "[A1] put beam, add 1\n"
  expect run_on(counter, "pace 4\ncolor 3 #8b5a2b\n.1\n") == refused("t.pic:2", bad_form)
  expect run_on(counter, ".1\ncolor 10 8b5a2b\n") == refused("t.pic:2", bad_form)
  expect run_on(counter, "color . 000000\n.1\ncolor 0 000000\n")
    == refused("t.pic:3", "color 0 is given twice")
}

test "no digit may have the error color, whether or not a row uses it" with scenarios {
  target = "1\ncolor {each("1 ff00ff", "7 FF00fF")}\n"
  for style in display.Style.all {
    expect run_on("[A1] add 1, put beam\n", target, "--style {style.name}")
      == refused("t.pic:2", "ff00ff is kept for late pixels: choose another color")
  }
}

// Leaves what a terminal would show, without its colors.
fn without_escapes(outcome: CommandResult) -> CommandResult {
  pieces = outcome.stdout.split('\u{1b}').list()
  shown = pieces[1..].map(piece => piece.cut('m').1 else panic("an escape ends with m"))
  CommandResult { ..outcome, stdout: pieces[0] + shown.join("") }
}

test "color lines change nothing but the color style's escapes" with scenarios {
  var rng = random.new(u64(each(0..8)))
  (rows, pace) = each(("123 456 789", 2), ("123 4f6 789", 2), ("123 456 789", 1))
  var lines = rows.words().map(row => "{row}")
  plain = lines.join("\n")
  for line in plain_frame.random_color_lines(edit rng) {
    lines.insert(rng.below(lines.size + 1), line)
  }

  (counter, colored) = ("[A1] add 1, put beam\n", lines.join("\n"))
  options = "--pace {pace} --why --log 0-99 --style"
  usual = run_on(counter, plain, "{options} text")
  expect usual.stderr == "" and run_on(counter, colored, "{options} text") == usual
  expect without_escapes(run_on(counter, colored, "{options} color"))
    == without_escapes(run_on(counter, plain, "{options} color"))
}
