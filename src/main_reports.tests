// The report and the exit code, in either style.
import server/scenarios { CommandResult, start_command }
import ./main { ramp, relay, run_on, stuck, waiting_table, with_files }

test "a picture that matches gets its whole report, and exit code 0" with scenarios {
  expected = """
    Result
    123
    456

    The picture matches.
    Right pixels: 6 of 6
    Late pixels:  0
    Wrong pixels: 0

    Waiting cycles, out of 13
        A   B   C   D   E   F
    1   1   0   -   -   -   -
    2   -   -   -   -   -   -
    3   -   -   -   -   -   -
    4   -   -   -   -   -   -
    5   -   -   -   -   -   -
    6   -   -   -   -   -   -
    5 bytes in 2 processors

    """
  expect run_on(relay, ramp) == CommandResult { stdout: expected }
}

test "a beam that's too fast leaves late pixels, and the rest slip" with scenarios {
  expected = """
    Result   Target
    1!2      123
    !3!      456

    The picture doesn't match.
    Right pixels: 1 of 6
    Late pixels:  3, first at row 0, column 1 (cycle 3)
    Wrong pixels: 2, first at row 0, column 2 (cycle 4): color 2 should be 3
    """
  outcome = run_on(relay, ramp, "--pace 1")
  expect outcome.exit_code == 1 and outcome.stdout.starts_with(expected)
}

test "in color, late pixels are magenta" with scenarios {
  expect run_on(relay, ramp, "--style color --pace 1").stdout.contains("255;0;255")
  expect not run_on(relay, ramp, "--style color").stdout.contains("255;0;255")
}

test "a terminal gets color, unless text is asked for" with scenarios {
  expect run_on(relay, ramp, has_terminal: true).stdout.contains("▀")
  expect run_on(relay, ramp, "--style text", has_terminal: true).stdout.contains("456")
}

test "one wrong pixel fails the run" with scenarios {
  outcome = run_on(relay, "lead 2\npace 2\n123\n4f6\n")
  expect outcome.exit_code == 1
  expect outcome.stdout.contains("1, first at row 1, column 1 (cycle 10): color 5 should be 15\n")
}

test "a deadlock is told apart from a wait for a stopped processor" with scenarios {
  expected = """
    8 bytes in 5 processors

    Deadlock since cycle 3:
      A1 waits to receive from B1
      B1 waits to receive from A1

    C1 waits to send to C2, which has no program.
    D1 waits to receive from E1, which has halted.

    """
  outcome = run_on(stuck, ramp)
  expect outcome.exit_code == 1 and outcome.stdout.ends_with(expected)

  // The picture alone decides the exit code.
  finished = run_on(stuck, "1")
  expect finished.exit_code == 0 and finished.stdout.contains("Deadlock since cycle 17:")
}

test "a reader that goes away ends the tool with 141" with scenarios {
  with_files(relay, ramp, () => {
    process = start_command("p.asm t.pic")
    process.close_output()
    expect process.wait_for_exit(1m) == 141
  })
}

test "arithmetic wraps around, and a shift by 8 gives 0" with scenarios {
  programs = """
    [A1] get 3, sub 5, put beam, mul 3, put beam, min 9, put beam, or right, put beam, get right, put beam
    [B1] get 2, max 4, put left, get 255, shl 8, put left

    """
  target = "ea9D0\n"
  expected = """
    Result
    ea9d.

    The picture matches.
    Right pixels: 5 of 5
    Late pixels:  0
    Wrong pixels: 0

    {waiting_table([("A1", 22), ("B1", 25)], out_of: 33, bytes: 25)}

    """
  expect run_on(programs, target) == CommandResult { stdout: expected }
}

test "jumps on the sign and a loop of 256 rounds keep time with a long blank" with scenarios {
  programs = """
    [A1] add 0x41, jneg high, put beam, jpos end
    high: put beam, wait: loopx wait, and 15, jnz end, halt
    end:

    """
  target = "lead 3\npace 4\n12\nblank 260\n34\n"
  expected = """
    Result
    12
    34

    The picture matches.
    Right pixels: 4 of 4
    Late pixels:  0
    Wrong pixels: 0

    {waiting_table([("A1", 4)], out_of: 276, bytes: 11)}

    """
  expect run_on(programs, target) == CommandResult { stdout: expected }
}

const readme: [u8] = embed "../README.md"
const count_programs: [u8] = embed "../examples/count.asm"
const count_target: [u8] = embed "../examples/count.pic"

test "README.md's first run shows its two files, and what the command prints for them"
    with scenarios {
  on_time = run_on(count_programs, count_target, "--style text").stdout
  too_fast = run_on(count_programs, count_target, "--style text --pace 1").stdout
  shown = readme.utf8_lossy().replace("\n    ", "\n")
  for block in [
    count_programs,
    count_target,
    on_time.bytes,
    too_fast.cut_text("\nWaiting").0.bytes,
  ] {
    expect shown.contains(":\n\n{block.utf8_lossy()}\n")
  }
}
