// These tests run the real main on a simulated machine.
import server/scenarios { CommandResult, run_command, start_command, write_file }

const files = [
  ("relay", "[A1] get right, put beam\n[B1] add 1, put left\n"),
  ("ramp", "lead 2\npace 2\n123\n456\n"),
  ("smudged", "lead 2\npace 2\n123\n4f6\n"),
  (
    "stuck",
    "[A1] get 1, put beam, get right\n[B1] get left\n[C1] put down\n[D1] get right\n[E1] halt",
  ),
  ("dot", "1"),
  ("typo", "[A1]\nget rihgt\n"),
]

fn with_tool(scene: fn()) {
  scenarios.run(main, autostart: false, files: files.map(x => (x.0, x.1.bytes)), scene)
}

test "a picture that matches" with scenarios {
  expected = """
    Result
    123
    456

    The picture matches.
    Right pixels: 6 of 6
    Late pixels:  0
    Wrong pixels: 0

    Waiting cycles, out of 13
        A   B   C   D   E   F
    1   1   0   -   -   -   -
    2   -   -   -   -   -   -
    3   -   -   -   -   -   -
    4   -   -   -   -   -   -
    5   -   -   -   -   -   -
    6   -   -   -   -   -   -
    5 bytes in 2 processors

    """
  with_tool(() => {
    expect run_command("relay ramp") == CommandResult { stdout: expected }
  })
}

test "a beam that's too fast leaves late pixels, and the rest slip" with scenarios {
  expected = """
    Result   Target
    1!2      123
    !3!      456

    The picture doesn't match.
    Right pixels: 1 of 6
    Late pixels:  3, first at row 0, column 1 (cycle 3)
    Wrong pixels: 2, first at row 0, column 2 (cycle 4): color 2 should be 3
    """
  with_tool(() => {
    outcome = run_command("relay ramp --pace 1")
    expect outcome.exit_code == 1 and outcome.stdout.starts_with(expected)
  })
}

test "in color, late pixels are magenta" with scenarios {
  with_tool(() => {
    expect run_command("relay ramp --style color --pace 1").stdout.contains("255;0;255")
    expect not run_command("relay ramp --style color").stdout.contains("255;0;255")
  })
}

test "a terminal gets color, unless text is asked for" with scenarios {
  with_tool(() => {
    expect run_command("relay ramp", has_terminal: true).stdout.contains("▀")
    expect run_command("relay ramp --style text", has_terminal: true).stdout.contains("456")
  })
}

test "one wrong pixel fails the run" with scenarios {
  with_tool(() => {
    outcome = run_command("relay smudged")
    expect outcome.exit_code == 1
    expect outcome.stdout.contains("1, first at row 1, column 1 (cycle 10): color 5 should be 15\n")
  })
}

test "a deadlock is told apart from a wait for a stopped processor" with scenarios {
  expected = """
    8 bytes in 5 processors

    Deadlock since cycle 3:
      A1 waits to receive from B1
      B1 waits to receive from A1

    C1 waits to send to C2, which has no program.
    D1 waits to receive from E1, which has halted.

    """
  with_tool(() => {
    outcome = run_command("stuck ramp")
    expect outcome.exit_code == 1 and outcome.stdout.ends_with(expected)

    // The picture alone decides the exit code.
    finished = run_command("stuck dot")
    expect finished.exit_code == 0 and finished.stdout.contains("Deadlock since cycle 17:")
  })
}

test "bad input is named, with its line" with scenarios {
  refusal = "brigade: typo:2: get takes up, down, left, right, a, x, y or a number from 0 to 255\n"
  with_tool(() => {
    expect run_command("typo ramp") == CommandResult { exit_code: 2, stderr: refusal }
    expect run_command("relay relay").stderr.starts_with("brigade: relay:1: expected lead")
    expect run_command("relay x")
      == CommandResult { exit_code: 2, stderr: "brigade: x: no such file or folder\n" }
    expect run_command("relay ramp --pace 0").exit_code == 2
    expect run_command("relay").exit_code == 2
  })
}

test "a reader that goes away ends the tool with 141" with scenarios {
  with_tool(() => {
    process = start_command("relay ramp")
    process.close_output()
    expect process.wait_for_exit(1m) == 141
  })
}

test "a row may be longer than a read" with scenarios {
  with_tool(() => {
    write_file("wide", "{"1".repeat(read_size + 5)}\n".repeat(2))
    expect run_command("stuck wide").stdout.contains("Right pixels: 1 of {2 * read_size + 10}\n")
  })
}

test "a picture is the same wherever a read ends in it" with scenarios {
  text = "\nlead 2\r\npace 2\n123\r\n456"
  comment = "# ".pad_end(read_size - each(0..=text.size), '#')
  with_tool(() => {
    write_file("padded", comment + text)
    expect run_command("relay padded") == run_command("relay ramp")
  })
}

test "a picture that isn't UTF-8 is refused as that, whatever else is wrong" with scenarios {
  start = each("1\n# ", "1\n22\n# ")
  with_tool(() => {
    write_file("bad", concat([start, [u8(0xff)]]))
    expect run_command("relay bad")
      == CommandResult { exit_code: 2, stderr: run_command("bad ramp").stderr }
  })
}

const drawn_with_hash = "# isn't a color: for a comment, put spaces around it"
const lone_cr = "a line must end with LF or CR LF, and not with CR alone"

fn run_on(programs: Str, target: Str) -> CommandResult {
  write_file("p.asm", programs)
  write_file("t.pic", target)
  run_command("p.asm t.pic")
}

fn refused(place: Str, message: Str) -> CommandResult {
  CommandResult { exit_code: 2, stderr: "brigade: {place}: {message}\n" }
}

test "a picture that's drawn with # is refused" with scenarios {
  (target, line) = each(
    (".##.\n#..#\n#..#\n.##.\n", 1),
    ("....\n####\n....\n", 2),
    ("pace 4\n....\n####\n....\n", 3),
    ("# a post\n....\n  ...# edge\n", 3),
  )
  with_tool(() => {
    expect run_on("[A1] put beam\n", target) == refused("t.pic:{line}", drawn_with_hash)
  })
}

test "any other # begins a comment" with scenarios {
  expected = """
    Result
    123
    456

    The picture matches.
    Right pixels: 6 of 6
    Late pixels:  0
    Wrong pixels: 0

    Waiting cycles, out of 27
        A   B   C   D   E   F
    1  15   -   -   -   -   -
    2   -   -   -   -   -   -
    3   -   -   -   -   -   -
    4   -   -   -   -   -   -
    5   -   -   -   -   -   -
    6   -   -   -   -   -   -
    3 bytes in 1 processor

    """
  programs = "####\n#add 1\n[A1] add 1, put beam#1\n"
  with_tool(() => {
    expect run_on(programs, "#note\n#\n# .##.\npace 2#4\n123#top\n456 ##\n")
      == CommandResult { stdout: expected }
  })
}

test "a CR alone is refused in either file" with scenarios {
  counter = "[A1] add 1, put beam\n"
  with_tool(() => {
    expect run_on(counter, "123 # a\r999\r") == refused("t.pic:1", lone_cr)
    expect run_on("# count\r[A1] add 1, put beam\r", "123\n456\n") == refused("p.asm:1", lone_cr)
    expect run_on(counter, "123\r\n4#6\r") == refused("t.pic:2", lone_cr)
  })
}

// Puts a CR at each place in a good file, and expects it to be refused unless it makes a CR LF.
fn expect_only_cr_lf(name: Str, text: Str, run_with: fn(Str) -> CommandResult) {
  usual = run_with(text)
  expect usual.exit_code == 0
  for at in 0..=text.size {
    (before, after) = (text[..at], text[at..])
    refusal = refused("{name}:{1 + before.count("\n")}", lone_cr)
    is_paired = after.starts_with("\n") and not before.ends_with("\r")
    expect run_with("{before}\r{after}") == if is_paired { usual } else { refusal }
  }
}

test "wherever a CR is put, it's refused with its line or changes nothing" with scenarios {
  ending = each("", "\n", "\r\n")
  programs = "# count\n\n[A1] top: add 1 # a\r\n  put beam, jmp top{ending}"
  target = "# rows\n\npace 4\r\n123 # a\n456\n789\r\n# {"-".repeat(32)}\nabc{ending}"
  with_tool(() => {
    expect_only_cr_lf("p.asm", programs, text => run_on(text, target))
    expect_only_cr_lf("t.pic", target, text => run_on(programs, text))
  })
}

test "a bad line is refused wherever a read ends in it" with scenarios {
  (rest, message) =
    each(("\n1\r\n1\r", lone_cr), ("\n1\r\n#\r1\n", lone_cr), ("\n1\r\n#1\r\n", drawn_with_hash))
  comment = "# ".pad_end(read_size - each(0..=rest.size))
  with_tool(() => {
    expect run_on("", comment + rest) == refused("t.pic:3", message)
  })
}

test "lines may end with CR LF, and the last needs no ending" with scenarios {
  expected = """
    Result   Target
    123      123
    456      457

    The picture doesn't match.
    Right pixels: 5 of 6
    Late pixels:  0
    Wrong pixels: 1, first at row 1, column 2 (cycle 36): color 6 should be 7

    Waiting cycles, out of 37
        A   B   C   D   E   F
    1  25   -   -   -   -   -
    2   -   -   -   -   -   -
    3   -   -   -   -   -   -
    4   -   -   -   -   -   -
    5   -   -   -   -   -   -
    6   -   -   -   -   -   -
    3 bytes in 1 processor

    """
  with_tool(() => {
    expect run_on("# count\r\n[A1] add 1\r\nput beam\r\n", "# two rows\r\n123 # a\r\n\r\n457")
      == CommandResult { exit_code: 1, stdout: expected }
  })
}
