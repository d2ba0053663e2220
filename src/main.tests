// These tests run the real main on a simulated machine.
import random
import server/scenarios { CommandResult, run_command, start_command }
import ./plain_frame

const relay = "[A1] get right, put beam\n[B1] add 1, put left\n"

const stuck =
  "[A1] get 1, put beam, get right\n[B1] get left\n[C1] put down\n[D1] get right\n[E1] halt"

const ramp = "lead 2\npace 2\n123\n456\n"

// Plays a scene on a new machine, whose only files are p.asm and t.pic.
fn with_files(programs: [u8], target: [u8], scene: fn()) {
  scenarios.run(main, autostart: false, files: [("p.asm", programs), ("t.pic", target)], scene)
}

fn run_on(
  programs: [u8],
  target: [u8],
  options: Str = "",
  has_terminal: Bool = false,
) -> CommandResult {
  var outcome = CommandResult {}
  with_files(programs, target, () => {
    outcome = run_command("p.asm t.pic {options}".trim(), has_terminal: has_terminal)
  })

  outcome
}

// What the tool does with a bad file. The place is the file's name, and any line's number.
fn refused(place: Str, message: Str) -> CommandResult {
  CommandResult { exit_code: 2, stderr: "brigade: {place}: {message}\n" }
}

// The table of a frame in which only A1 has a program, without its last line's ending.
fn corner_table(waited: Int, out_of: Int, bytes: Int) -> Text {
  width = "{out_of}".size + 2
  rows = [" ABCDEF", "1?-----", "2------", "3------", "4------", "5------", "6------"].map(row => {
    cells = row[1..].char_list().map(cell => "{cell}".replace("?", "{waited}").pad_start(width))
    row[..1] + cells.join("")
  })

  "Waiting cycles, out of {out_of}\n{rows.join("\n")}\n{bytes} bytes in 1 processor"
}

test "a picture that matches gets its whole report, and exit code 0" with scenarios {
  expected = """
    Result
    123
    456

    The picture matches.
    Right pixels: 6 of 6
    Late pixels:  0
    Wrong pixels: 0

    Waiting cycles, out of 13
        A   B   C   D   E   F
    1   1   0   -   -   -   -
    2   -   -   -   -   -   -
    3   -   -   -   -   -   -
    4   -   -   -   -   -   -
    5   -   -   -   -   -   -
    6   -   -   -   -   -   -
    5 bytes in 2 processors

    """
  expect run_on(relay, ramp) == CommandResult { stdout: expected }
}

test "a beam that's too fast leaves late pixels, and the rest slip" with scenarios {
  expected = """
    Result   Target
    1!2      123
    !3!      456

    The picture doesn't match.
    Right pixels: 1 of 6
    Late pixels:  3, first at row 0, column 1 (cycle 3)
    Wrong pixels: 2, first at row 0, column 2 (cycle 4): color 2 should be 3
    """
  outcome = run_on(relay, ramp, "--pace 1")
  expect outcome.exit_code == 1 and outcome.stdout.starts_with(expected)
}

test "in color, late pixels are magenta" with scenarios {
  expect run_on(relay, ramp, "--style color --pace 1").stdout.contains("255;0;255")
  expect not run_on(relay, ramp, "--style color").stdout.contains("255;0;255")
}

test "a terminal gets color, unless text is asked for" with scenarios {
  expect run_on(relay, ramp, has_terminal: true).stdout.contains("▀")
  expect run_on(relay, ramp, "--style text", has_terminal: true).stdout.contains("456")
}

test "one wrong pixel fails the run" with scenarios {
  outcome = run_on(relay, "lead 2\npace 2\n123\n4f6\n")
  expect outcome.exit_code == 1
  expect outcome.stdout.contains("1, first at row 1, column 1 (cycle 10): color 5 should be 15\n")
}

test "a deadlock is told apart from a wait for a stopped processor" with scenarios {
  expected = """
    8 bytes in 5 processors

    Deadlock since cycle 3:
      A1 waits to receive from B1
      B1 waits to receive from A1

    C1 waits to send to C2, which has no program.
    D1 waits to receive from E1, which has halted.

    """
  outcome = run_on(stuck, ramp)
  expect outcome.exit_code == 1 and outcome.stdout.ends_with(expected)

  // The picture alone decides the exit code.
  finished = run_on(stuck, "1")
  expect finished.exit_code == 0 and finished.stdout.contains("Deadlock since cycle 17:")
}

test "bad input is named, with its line" with scenarios {
  expect run_on("[A1]\nget rihgt\n", ramp)
    == refused("p.asm:2", "get takes up, down, left, right, a, x, y or a number from 0 to 255")
  expect run_on(relay, relay).stderr.starts_with("brigade: t.pic:1: expected lead")
  expect run_on(relay, ramp, "--pace 0").exit_code == 2
  with_files(relay, ramp, () => {
    expect run_command("p.asm x") == refused("x", "no such file or folder")
    expect run_command("p.asm").exit_code == 2
  })
}

test "a reader that goes away ends the tool with 141" with scenarios {
  with_files(relay, ramp, () => {
    process = start_command("p.asm t.pic")
    process.close_output()
    expect process.wait_for_exit(1m) == 141
  })
}

test "a row may be longer than a read" with scenarios {
  wide = "{"1".repeat(read_size + 5)}\n".repeat(2)
  expect run_on(stuck, wide).stdout.contains("Right pixels: 1 of {2 * read_size + 10}\n")
}

test "a picture is the same wherever a read ends in it" with scenarios {
  text = "\nlead 2\r\npace 2\n123\r\n456"
  comment = "# ".pad_end(read_size - each(0..=text.size), '#')
  expect run_on(relay, comment + text) == run_on(relay, ramp)
}

test "a picture that isn't UTF-8 is refused as that, whatever else is wrong" with scenarios {
  bad = concat([each("1\n# ", "1\n22\n# "), [u8(0xff)]])
  with_files(relay, bad, () => {
    as_programs = run_command("t.pic p.asm")
    expect run_command("p.asm t.pic") == CommandResult { exit_code: 2, stderr: as_programs.stderr }
  })
}

const drawn_with_hash = "# isn't a color: for a comment, put spaces around it"
const lone_cr = "a line must end with LF or CR LF, and not with CR alone"

test "a picture that's drawn with # is refused" with scenarios {
  (target, line) = each(
    (".##.\n#..#\n#..#\n.##.\n", 1),
    ("....\n####\n....\n", 2),
    ("pace 4\n....\n####\n....\n", 3),
    ("# a post\n....\n  ...# edge\n", 3),
  )
  expect run_on("[A1] put beam\n", target) == refused("t.pic:{line}", drawn_with_hash)
}

test "a # that isn't part of a drawn row begins a comment" with scenarios {
  expected = """
    Result
    123
    456

    The picture matches.
    Right pixels: 6 of 6
    Late pixels:  0
    Wrong pixels: 0

    {corner_table(waited: 15, out_of: 27, bytes: 3)}

    """
  programs = "####\n#add 1\n[A1] add 1, put beam#1\n"
  expect run_on(programs, "#note\n#\n# .##.\npace 2#4\n123#top\n456 ##\n")
    == CommandResult { stdout: expected }
}

test "a CR alone is refused in either file" with scenarios {
  counter = "[A1] add 1, put beam\n"
  expect run_on(counter, "123 # a\r999\r") == refused("t.pic:1", lone_cr)
  expect run_on("# count\r[A1] add 1, put beam\r", "123\n456\n") == refused("p.asm:1", lone_cr)
  expect run_on(counter, "123\r\n4#6\r") == refused("t.pic:2", lone_cr)
}

test "a programs file is refused at its first bad line" with scenarios {
  not_the_corner = "only A1 reaches the beam, and this is B1"
  (programs, line, message) = each<(Str, Int, Str)>(
    ("[A1] top: add 1\n[A1]\njmp top\n", 2, "A1 already has a program"),
    ("[B1] put beam\n[A1] bogus\n", 1, not_the_corner),
    ("[A1] get up\njmp nowhere\n", 1, "A1 is at the edge, so it can't use up"),
    ("[A1 B1] get right\nput beam\nget left\nbogus\n# a\rb\n", 2, not_the_corner),
    ("[A1] jmp nowhere\nbogus\n[Z9] add 1\n", 1, "there's no label 'nowhere'"),
    ("[A1] jmp end\nbogus, end: add 1\n", 2, "'bogus' isn't an instruction"),
  )
  expect run_on(programs, ".\n") == refused("p.asm:{line}", message)
}

// Puts a CR at each place in a good file, and expects it to be refused unless it makes a CR LF.
fn expect_only_cr_lf(name: Str, text: Str, run_with: fn(Str) -> CommandResult) {
  usual = run_with(text)
  expect usual.exit_code == 0
  for at in 0..=text.size {
    (before, after) = (text[..at], text[at..])
    refusal = refused("{name}:{1 + before.count("\n")}", lone_cr)
    is_paired = after.starts_with("\n") and not before.ends_with("\r")
    expect run_with("{before}\r{after}") == if is_paired { usual } else { refusal }
  }
}

test "wherever a CR is put, it's refused with its line or changes nothing" with scenarios {
  ending = each("", "\n", "\r\n")
  programs = "# count\n\n[A1] top: add 1 # a\r\n  put beam, jmp top{ending}"
  target = "# rows\n\npace 4\r\n123 # a\n456\n789\r\n# {"-".repeat(32)}\nabc{ending}"
  expect_only_cr_lf("p.asm", programs, text => run_on(text, target))
  expect_only_cr_lf("t.pic", target, text => run_on(programs, text))
}

test "a bad line is refused wherever a read ends in it" with scenarios {
  (rest, message) =
    each(("\n1\r\n1\r", lone_cr), ("\n1\r\n#\r1\n", lone_cr), ("\n1\r\n#1\r\n", drawn_with_hash))
  comment = "# ".pad_end(read_size - each(0..=rest.size))
  expect run_on("", comment + rest) == refused("t.pic:3", message)
}

test "lines may end with CR LF, and the last needs no ending" with scenarios {
  expected = """
    Result   Target
    123      123
    456      457

    The picture doesn't match.
    Right pixels: 5 of 6
    Late pixels:  0
    Wrong pixels: 1, first at row 1, column 2 (cycle 36): color 6 should be 7

    {corner_table(waited: 25, out_of: 37, bytes: 3)}

    """
  expect run_on("# count\r\n[A1] add 1\r\nput beam\r\n", "# two rows\r\n123 # a\r\n\r\n457")
    == CommandResult { exit_code: 1, stdout: expected }
}

// Expects the options to add just this after a blank line, in both styles, and to change no more.
fn expect_added(programs: Str, target: Str, options: Str, added: Str, pace: Str = "") {
  for style in display.Style.all {
    usual = run_on(programs, target, "--style {style.name} {pace}")
    expect run_on(programs, target, "{options} --style {style.name} {pace}")
      == CommandResult { exit_code: usual.exit_code, stdout: "{usual.stdout}\n{added}" }
  }
}

test "the log shows every pass and wait, and stops at the frame's last cycle" with scenarios {
  programs = """
    # B1 and C1 share their program
    [A1] get right,  put   beam
    [B1 C1] top: get right, put left
    [D1] add 0x1B
    , put left # on its way
    [A2] get 200, put y, halt

    """
  added = """
    No pixel was late.

    Cycle 0
      A1 a=0   x=0   y=0   2.1 get right (waits for B1)
      B1 a=0   x=0   y=0   3.1 get right (waits for C1)
      C1 a=0   x=0   y=0   3.1 get right (waits for D1)
      D1 a=0   x=0   y=0   4.1 add 0x1B
      A2 a=0   x=0   y=0   6.1 get 200
    Cycle 1
      A1 a=0   x=0   y=0   2.1 get right (waits for B1)
      B1 a=0   x=0   y=0   3.1 get right (waits for C1)
      C1 a=0   x=0   y=0   3.1 get right (receives 27 from D1)
      D1 a=27  x=0   y=0   5.1 put left (sends 27 to C1)
      A2 a=200 x=0   y=0   6.2 put y
    Cycle 2
      A1 a=0   x=0   y=0   2.1 get right (waits for B1)
      B1 a=0   x=0   y=0   3.1 get right (receives 27 from C1)
      C1 a=27  x=0   y=0   3.2 put left (sends 27 to B1)
      D1 a=27  x=0   y=0   4.1 add 0x1B
      A2 a=200 x=0   y=200 6.3 halt
    Cycle 3
      A1 a=0   x=0   y=0   2.1 get right (receives 27 from B1)
      B1 a=27  x=0   y=0   3.2 put left (sends 27 to A1)
      C1 a=27  x=0   y=0   3.1 get right (receives 54 from D1)
      D1 a=54  x=0   y=0   5.1 put left (sends 54 to C1)
      A2 a=200 x=0   y=200 6.3 halt
    Cycle 4
      A1 a=27  x=0   y=0   2.2 put beam (waits for the beam)
      B1 a=27  x=0   y=0   3.1 get right (receives 54 from C1)
      C1 a=54  x=0   y=0   3.2 put left (sends 54 to B1)
      D1 a=54  x=0   y=0   4.1 add 0x1B
      A2 a=200 x=0   y=200 6.3 halt
    Cycle 5: row 0, column 0 is 11
      A1 a=27  x=0   y=0   2.2 put beam (sends 27 to the beam)
      B1 a=54  x=0   y=0   3.2 put left (waits for A1)
      C1 a=54  x=0   y=0   3.1 get right (receives 81 from D1)
      D1 a=81  x=0   y=0   5.1 put left (sends 81 to C1)
      A2 a=200 x=0   y=200 6.3 halt
    Cycle 6
      A1 a=27  x=0   y=0   2.1 get right (receives 54 from B1)
      B1 a=54  x=0   y=0   3.2 put left (sends 54 to A1)
      C1 a=81  x=0   y=0   3.2 put left (waits for B1)
      D1 a=81  x=0   y=0   4.1 add 0x1B
      A2 a=200 x=0   y=200 6.3 halt
    Cycle 7: row 0, column 1 is 6, but should be 7
      A1 a=54  x=0   y=0   2.2 put beam (sends 54 to the beam)
      B1 a=54  x=0   y=0   3.1 get right (receives 81 from C1)
      C1 a=81  x=0   y=0   3.2 put left (sends 81 to B1)
      D1 a=108 x=0   y=0   5.1 put left (waits for C1)
      A2 a=200 x=0   y=200 6.3 halt

    """
  expect_added(programs, "lead 5\npace 2\nb7\n", "--log 0-99 --why", added)
}

test "a log of one cycle obeys --pace, and leaves a match a match" with scenarios {
  added = """
    Cycle 20: row 0, column 2 is 3
      A1 a=3   x=0   y=0   1.2 put beam (sends 3 to the beam)

    """
  span = each("20", "20-20", "{"0".repeat(16)}20-{"9".repeat(18)}")
  expect_added("[A1] add 1, put beam", "123", "--log {span}", added, "--pace 2")
}

// Expects the options to be refused, by a message that names the bad one.
fn expect_bad_option(options: Str, named: Str) {
  outcome = run_on("[A1] add 1, put beam\n", "123\n", options)
  expect outcome.exit_code == 2 and outcome.stdout == "" and outcome.stderr.contains(named)
}

test "a log's cycles are 1 to 18 digits each, and in order" with scenarios {
  long = "0".repeat(19)
  span = each<Text>(
    "",
    "-",
    "-1",
    "1-",
    "+1",
    "0x1",
    "1_0",
    "1.0",
    "1-2-3",
    "٣",
    "2-1",
    long,
    "0-{long}",
  )
  expect_bad_option("--log={span}", "--log")
}

test "a log can't begin after the frame" with scenarios {
  expect_bad_option(
    each<Text>("--pace 2 --log 21-24", "--log 25", "--log {"9".repeat(18)}"),
    "--log",
  )
}

test "--only keeps those processors' lines, once each and in grid order" with scenarios {
  programs = "[A1] get right, put beam\n[B1] add 1, put left\n[A2] halt"
  added = """
    Cycle 1
      B1 a=1   x=0   y=0   2.2 put left (sends 1 to A1)
      A2 a=0   x=0   y=0   3.1 halt

    """
  expect_added(programs, "12", "--log 1 --only a2,F6,b1,A2", added)
  expect_added(
    programs,
    "12",
    "--only D4 --log 19-20",
    "Cycle 19\nCycle 20: row 0, column 1 is 2\n",
  )
}

test "--only takes names from A1 to F6, and needs --log" with scenarios {
  expect_bad_option(
    "--log 0 --only={each("", "G1", "A0", "A7", "A11", "A1,", ",A1", "A1,,B1")}",
    "--only",
  )
  expect_bad_option("--only A1", "--only")
}

test "--why obeys --pace, and goes back past pixels that were on time" with scenarios {
  programs = "[A1] get right, put beam\n[B1] add 1, xor 0, or 0, put left\n"
  added = """
    The first late pixel was due on cycle 17, and ready on cycle 18.
    Held up from cycle 9 to 17 by:
      A1 1.1 get right: 1
      B1 2.1 add 1: 2
      B1 2.2 xor 0: 2
      B1 2.3 or 0: 2
      B1 2.4 put left: 2

    Cycle 13
      A1 a=2   x=0   y=0   1.1 get right (receives 3 from B1)
      B1 a=3   x=0   y=0   2.4 put left (sends 3 to A1)
    Cycle 14: row 0, column 2 is 3
      A1 a=3   x=0   y=0   1.2 put beam (sends 3 to the beam)
      B1 a=3   x=0   y=0   2.1 add 1
    Cycle 15
      A1 a=3   x=0   y=0   1.1 get right (waits for B1)
      B1 a=4   x=0   y=0   2.2 xor 0

    """
  expect_added(
    programs,
    "lead 8\npace 4\n1234\n5678\n",
    "--why --log 13-15 --only b1,F6,A1,B1",
    added,
    "--pace 3",
  )
}

test "a value may be ready several pixels later" with scenarios {
  programs = "[A1] get down, put beam\n[A2] get 2, put x\nrow: put up, loopx row\nget 3, put y\nidle: loopy idle\n"
  added = """
    The first late pixel was due on cycle 11, and ready on cycle 17.
    Held up from cycle 7 to 16 by:
      A1 1.1 get down: 1
      A2 2.1 get 2: 1
      A2 2.2 put x: 1
      A2 3.1 put up: 1
      A2 3.2 loopx row: 1
      A2 4.1 get 3: 1
      A2 4.2 put y: 1
      A2 5.1 loopy idle: 3

    Cycle 11: row 1, column 0 is late
      A1 a=2   x=0   y=0   1.1 get down (waits for A2)
      A2 a=3   x=0   y=3   5.1 loopy idle

    """
  expect_added(programs, "lead 6\npace 2\nblank 1\n22\n22\n22\n", "--why --log 11", added)
}

test "a value may be ready on the cycle just after the frame" with scenarios {
  programs = "[A1] add 1, add 1, put beam\n"
  added = """
    The first late pixel was due on cycle 4, and ready on cycle 5.
    Held up from cycle 3 to 4 by:
      A1 1.1 add 1: 1
      A1 1.2 add 1: 1

    """
  expect_added(programs, "lead 2\npace 2\n24\n", "--why", added)
}

test "a value that's never ready is followed back from the frame's last cycle" with scenarios {
  programs = "[A1] get right, put beam\n[B1] put left\nspin: add 2, jmp spin\n[A2] add 1\n"
  added = """
    The first late pixel was due on cycle 5, and never ready.
    Held up from cycle 0 to 8 by:
      B1 2.1 put left: 1
      B1 3.1 add 2: 4
      B1 3.2 jmp spin: 4

    """
  expect_added(programs, "lead 2\npace 3\n...\n", "--why", added)
}

test "--why blames a deadlock even if the frame's last cycle closes it" with scenarios {
  programs = "[A1] put beam, get right\n[B1] get right\n[C1] add 1, add 1, add 1, get left\n"
  added = """
    The first late pixel was due on cycle 2, and never ready.
    Held up by a deadlock.

    Cycle 2: row 0, column 1 is late
      A1 a=0   x=0   y=0   1.2 get right (waits for B1)
      B1 a=0   x=0   y=0   2.1 get right (waits for C1)
      C1 a=2   x=0   y=0   3.3 add 1

    """
  expect_added(programs, "lead 0\npace 2\n..\n", "--why --log 2", added)
}

test "--why blames a halted processor that the corner waits for through another" with scenarios {
  programs = "[A1] get right, put beam\n[B1] get right, put left\n[C1] get 7, put left, halt\n"
  added = """
    The first late pixel was due on cycle 20, and never ready.
    Held up by C1, which has halted.

    Cycle 19
    Cycle 20: row 0, column 1 is late

    """
  expect_added(programs, "77\n", "--why --log 19-20 --only D4", added)
}

test "--why blames a processor with no program, or a corner that has stopped" with scenarios {
  (programs, reason) = each(
    ("[A1] put down", "A2, which has no program"),
    ("[A1] unused:\n[C1] get down\n[C2] get up", "A1, which has no program"),
    ("[A1] add 1, halt", "A1, which has halted"),
  )
  added = "The first late pixel was due on cycle 0, and never ready.\nHeld up by {reason}.\n"
  expect_added(programs, "lead 0\n1", "--why", added)
}

test "a deadlock or a halt is named at once, however busy the others are" with scenarios {
  (programs, due, reason) = each(
    ("[A1] get right\n[B1] get left", 16, "a deadlock"),
    ("[A1] get right, put beam\n[B1] put left, halt", 65_551, "B1, which has halted"),
  )
  others = "A3 B3 C3 D3 E3 F3 A4 B4 C4 D4 E4 F4 A5 B5 C5 D5 E5 F5 A6 B6 C6 D6 E6 F6"
  expect_added(
    "{programs}\n[{others}] idle: jmp idle\n",
    "{".".repeat(38)}\n".repeat(50),
    "--why",
    "The first late pixel was due on cycle {due}, and never ready.\nHeld up by {reason}.\n",
    "--pace 65535",
  )
}

test "--why blames no deadlock or halt for a value that was ready before it" with scenarios {
  programs = "[A1] add 1, put beam, {each("get right", "get down", "halt")}\n[B1] get left"
  added = """
    The first late pixel was due on cycle 0, and ready on cycle 1.
    Held up from cycle 0 to 0 by:
      A1 1.1 add 1: 1

    """
  expect_added(programs, "lead 0\n{each("11", "1111")}", "--why", added)
}

test "a label's control characters are spelled out, and labels that look alike still differ"
    with scenarios {
  programs =
    "[A1] jmp \u{1b}c\n\u{1b}c: jz \u{9b}2J\n\u{9b}2J: jz été\nété: jz \\x1bc\n\\x1bc: put beam\n"
  added = """
    The first late pixel was due on cycle 1, and ready on cycle 4.
    Held up from cycle 0 to 3 by:
      A1 1.1 jmp \\x1bc: 1
      A1 2.1 jz \\xc2\\x9b2J: 1
      A1 3.1 jz été: 1
      A1 4.1 jz \\x1bc: 1

    Cycle 0
      A1 a=0   x=0   y=0   1.1 jmp \\x1bc
    Cycle 1: row 0, column 0 is late
      A1 a=0   x=0   y=0   2.1 jz \\xc2\\x9b2J
    Cycle 2
      A1 a=0   x=0   y=0   3.1 jz été
    Cycle 3
      A1 a=0   x=0   y=0   4.1 jz \\x1bc
    Cycle 4
      A1 a=0   x=0   y=0   5.1 put beam (waits for the beam)

    """
  expect_added(programs, "lead 1\n..\n", "--why --log 0-4", added)
}

// Any characters, from the ranges that have the control characters and the direction marks.
fn odd_text(edit rng: random.Rng, size: Size) -> Text {
  ranges = [(0, 0x20), (0x7e, 0x24), (0x61b, 3), (0x200d, 4), (0x2027, 9), (0x2065, 6)]
  var text = ""
  for _ in 0..size {
    (first, count) = ranges[rng.below(ranges.size)]
    text.push_char(Char.of(u32(first + rng.below(count))) else panic("none is a surrogate"))
  }

  text
}

fn is_safe_to_show(outcome: CommandResult) -> Bool {
  (outcome.stdout + outcome.stderr).chars.all(char => char == '\n' or not char.is_unsafe_to_print())
}

test "any label is shown just as an error message shows it" (seed: u64) with scenarios {
  var rng = random.new(seed)
  label = "L{odd_text(edit rng, 40).words().list().join("")}\\é\""
  refusal = run_on("[A1] jmp {label}", ".")
  [_, _, shown, _] = refusal.stderr.split('\'').list() else panic("the label is in quotes")
  expect is_safe_to_show(refusal)
  for style in display.Style.all {
    outcome = run_on("[A1] {label}: jmp {label}", ".", "--why --log 0 --style {style.name}")
    expect outcome.stdout.ends_with(
      "by:\n  A1 1.1 jmp {shown}: 17\n\nCycle 0\n  A1 a=0   x=0   y=0   1.1 jmp {shown}\n"
    )
  }
}

test "no part of a programs file puts a control character in the output" with scenarios {
  text = "[A1] L: add 1, jz L, jmp L # c\n[B1] halt"
  for at in 0..text.size {
    var rng = random.new(u64(at))
    for _ in 0..8 {
      programs = text.replace(text[at..at + 1], text[at..at + 1] + odd_text(edit rng, 2))
      expect is_safe_to_show(run_on(programs, ".", "--why --log 0-16"))
    }
  }
}

// Shows the escape character as ^.
fn legible(outcome: CommandResult) -> CommandResult {
  CommandResult { ..outcome, stdout: outcome.stdout.replace("\u{1b}", "^") }
}

test "a picture's colors replace just those digits' usual ones" with scenarios {
  target = "color . 000000   # night\ncolor 3 8b5a2b   # bark\n.1\n23\n"
  expected = """
    Result
    ^[38;2;0;0;0;48;2;122;37;72m▀^[38;2;59;31;74;48;2;139;90;43m▀^[0m

    The picture matches.
    Right pixels: 4 of 4
    Late pixels:  0
    Wrong pixels: 0

    {corner_table(waited: 22, out_of: 29, bytes: 3)}

    """
  outcome = run_on("[A1] put beam, add 1\n", target, "--style color")
  expect legible(outcome) == CommandResult { stdout: expected }
}

test "colors may be set between and after the rows, in either case" with scenarios {
  target = "ab\ncolor B 00FF7f\ncd\nef\ncolor f 102030"
  expected = """
    Result
    ^[38;2;29;78;137;48;2;95;188;240m▀^[38;2;0;255;127;48;2;180;230;245m▀^[0m
    ^[38;2;138;147;166m▀^[38;2;16;32;48m▀^[0m

    The picture matches.
    Right pixels: 6 of 6
    Late pixels:  0
    Wrong pixels: 0

    {corner_table(waited: 20, out_of: 37, bytes: 6)}

    """
  outcome = run_on("[A1] get 10\nagain: put beam, add 1, jmp again\n", target, "--style color")
  expect legible(outcome) == CommandResult { stdout: expected }
}

test "two digits that look the same still differ, in the result and the target" with scenarios {
  target = "color 1 404040\ncolor 2 808080\ncolor 7 808080\n171\n"
  expected = """
    Result   Target
    ^[38;2;64;64;64m▀^[38;2;128;128;128m▀^[38;2;196;55;63m▀^[0m      ^[38;2;64;64;64m▀^[38;2;128;128;128m▀^[38;2;64;64;64m▀^[0m

    The picture doesn't match.
    Right pixels: 1 of 3
    Late pixels:  0
    Wrong pixels: 2, first at row 0, column 1 (cycle 20): color 2 should be 7

    {corner_table(waited: 19, out_of: 25, bytes: 3)}

    """
  outcome = run_on("[A1] add 1, put beam\n", target, "--style color")
  expect legible(outcome) == CommandResult { exit_code: 1, stdout: expected }
}

test "a late pixel is still magenta among a picture's own colors" with scenarios {
  target = "pace 1\ncolor 1 8b5a2b\ncolor 2 228b22\n12\n34\n"
  expected = """
    Result   Target
    ^[38;2;139;90;43;48;2;34;139;34m▀^[38;2;255;0;255;48;2;255;0;255m▀^[0m       ^[38;2;139;90;43;48;2;196;55;63m▀^[38;2;34;139;34;48;2;239;113;53m▀^[0m

    The picture doesn't match.
    Right pixels: 1 of 4
    Late pixels:  2, first at row 0, column 1 (cycle 17)
    Wrong pixels: 1, first at row 1, column 0 (cycle 18): color 2 should be 3

    {corner_table(waited: 15, out_of: 20, bytes: 3)}

    The first late pixel was due on cycle 17, and ready on cycle 18.
    Held up from cycle 17 to 17 by:
      A1 1.1 add 1: 1

    """
  outcome = run_on("[A1] add 1, put beam\n", target, "--style color --why")
  expect legible(outcome) == CommandResult { exit_code: 1, stdout: expected }
}

test "the text style and the log ignore a picture's colors" with scenarios {
  target = "color 0 ffffff\n.1\ncolor 1 000000\n"
  expected = """
    Result
    .1

    The picture matches.
    Right pixels: 2 of 2
    Late pixels:  0
    Wrong pixels: 0

    {corner_table(waited: 18, out_of: 21, bytes: 3)}

    Cycle 20: row 0, column 1 is 1
      A1 a=1   x=0   y=0   1.1 put beam (sends 1 to the beam)

    """
  outcome = run_on("[A1] put beam, add 1\n", target, "--style text --log 20")
  expect outcome == CommandResult { stdout: expected }
}

test "a bad color line is refused with its line" with scenarios {
  bad_form = "color takes one symbol and six hex digits with no #, as in color 3 8b5a2b"
  counter = "[A1] put beam, add 1\n"
  expect run_on(counter, "pace 4\ncolor 3 #8b5a2b\n.1\n") == refused("t.pic:2", bad_form)
  expect run_on(counter, ".1\ncolor 10 8b5a2b\n") == refused("t.pic:2", bad_form)
  expect run_on(counter, "color . 000000\n.1\ncolor 0 000000\n")
    == refused("t.pic:3", "color 0 is given twice")
}

test "the hint for a mistyped line mentions color" with scenarios {
  hint = "expected lead, pace, blank, color or a row of hex digits and periods"
  expect run_on("[A1] put beam\n", ".3\ncolour 3 8b5a2b\n") == refused("t.pic:2", hint)
}

test "no digit may have the error color, whether or not a row uses it" with scenarios {
  target = "1\ncolor {each("1 ff00ff", "7 FF00fF")}\n"
  for style in display.Style.all {
    expect run_on("[A1] add 1, put beam\n", target, "--style {style.name}")
      == refused("t.pic:2", "ff00ff is kept for late pixels: choose another color")
  }
}

// Leaves what a terminal would show, without its colors.
fn without_escapes(outcome: CommandResult) -> CommandResult {
  pieces = outcome.stdout.split('\u{1b}').list()
  shown = pieces[1..].map(piece => piece.cut('m').1 else panic("an escape ends with m"))
  CommandResult { ..outcome, stdout: pieces[0] + shown.join("") }
}

test "color lines change nothing but the color style's escapes" with scenarios {
  var rng = random.new(u64(each(0..8)))
  (rows, pace) = each(("123 456 789", 2), ("123 4f6 789", 2), ("123 456 789", 1))
  var lines = rows.words().map(row => "{row}")
  plain = lines.join("\n")
  for line in plain_frame.random_color_lines(edit rng) {
    lines.insert(rng.below(lines.size + 1), line)
  }

  (counter, colored) = ("[A1] add 1, put beam\n", lines.join("\n"))
  options = "--pace {pace} --why --log 0-99 --style"
  usual = run_on(counter, plain, "{options} text")
  expect usual.stderr == "" and run_on(counter, colored, "{options} text") == usual
  expect without_escapes(run_on(counter, colored, "{options} color"))
    == without_escapes(run_on(counter, plain, "{options} color"))
}
