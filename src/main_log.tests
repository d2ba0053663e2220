// --log and --only.
import server/scenarios { CommandResult }
import ./main { expect_added, run_on, waiting_table }

test "the log shows every pass and wait, and stops at the frame's last cycle" with scenarios {
  programs = """
    # B1 and C1 share their program
    [A1] get right,  put   beam
    [B1 C1] top: get right, put left
    [D1] add 0x1B
    , put left # on its way
    [A2] get 200, put y, halt

    """
  added = """
    No pixel was late.

    Cycle 0
      A1 a=0   x=0   y=0   2.1 get right (waits for B1)
      B1 a=0   x=0   y=0   3.1 get right (waits for C1)
      C1 a=0   x=0   y=0   3.1 get right (waits for D1)
      D1 a=0   x=0   y=0   4.1 add 0x1B
      A2 a=0   x=0   y=0   6.1 get 200
    Cycle 1
      A1 a=0   x=0   y=0   2.1 get right (waits for B1)
      B1 a=0   x=0   y=0   3.1 get right (waits for C1)
      C1 a=0   x=0   y=0   3.1 get right (receives 27 from D1)
      D1 a=27  x=0   y=0   5.1 put left (sends 27 to C1)
      A2 a=200 x=0   y=0   6.2 put y
    Cycle 2
      A1 a=0   x=0   y=0   2.1 get right (waits for B1)
      B1 a=0   x=0   y=0   3.1 get right (receives 27 from C1)
      C1 a=27  x=0   y=0   3.2 put left (sends 27 to B1)
      D1 a=27  x=0   y=0   4.1 add 0x1B
      A2 a=200 x=0   y=200 6.3 halt
    Cycle 3
      A1 a=0   x=0   y=0   2.1 get right (receives 27 from B1)
      B1 a=27  x=0   y=0   3.2 put left (sends 27 to A1)
      C1 a=27  x=0   y=0   3.1 get right (receives 54 from D1)
      D1 a=54  x=0   y=0   5.1 put left (sends 54 to C1)
      A2 a=200 x=0   y=200 6.3 halt
    Cycle 4
      A1 a=27  x=0   y=0   2.2 put beam (waits for the beam)
      B1 a=27  x=0   y=0   3.1 get right (receives 54 from C1)
      C1 a=54  x=0   y=0   3.2 put left (sends 54 to B1)
      D1 a=54  x=0   y=0   4.1 add 0x1B
      A2 a=200 x=0   y=200 6.3 halt
    Cycle 5: row 0, column 0 is 11
      A1 a=27  x=0   y=0   2.2 put beam (sends 27 to the beam)
      B1 a=54  x=0   y=0   3.2 put left (waits for A1)
      C1 a=54  x=0   y=0   3.1 get right (receives 81 from D1)
      D1 a=81  x=0   y=0   5.1 put left (sends 81 to C1)
      A2 a=200 x=0   y=200 6.3 halt
    Cycle 6
      A1 a=27  x=0   y=0   2.1 get right (receives 54 from B1)
      B1 a=54  x=0   y=0   3.2 put left (sends 54 to A1)
      C1 a=81  x=0   y=0   3.2 put left (waits for B1)
      D1 a=81  x=0   y=0   4.1 add 0x1B
      A2 a=200 x=0   y=200 6.3 halt
    Cycle 7: row 0, column 1 is 6, but should be 7
      A1 a=54  x=0   y=0   2.2 put beam (sends 54 to the beam)
      B1 a=54  x=0   y=0   3.1 get right (receives 81 from C1)
      C1 a=81  x=0   y=0   3.2 put left (sends 81 to B1)
      D1 a=108 x=0   y=0   5.1 put left (waits for C1)
      A2 a=200 x=0   y=200 6.3 halt

    """
  expect_added(programs, "lead 5\npace 2\nb7\n", "--log 0-99 --why", added)
}

test "a log of one cycle obeys --pace, and leaves a match a match" with scenarios {
  added = """
    Cycle 20: row 0, column 2 is 3
      A1 a=3   x=0   y=0   1.2 put beam (sends 3 to the beam)

    """
  span = each("20", "20-20", "{"0".repeat(16)}20-{"9".repeat(18)}")
  expect_added("[A1] add 1, put beam", "123", "--log {span}", added, "--pace 2")
}

// Expects the options to be refused, by a message that names the bad one.
fn expect_bad_option(options: Str, named: Str) {
  outcome = run_on("[A1] add 1, put beam\n", "123\n", options)
  expect outcome.exit_code == 2 and outcome.stdout == "" and outcome.stderr.contains(named)
}

test "a log's cycles are 1 to 18 digits each, and in order" with scenarios {
  long = "0".repeat(19)
  span = each<Text>(
    "",
    "-",
    "-1",
    "1-",
    "+1",
    "0x1",
    "1_0",
    "1.0",
    "1-2-3",
    "٣",
    "2-1",
    long,
    "0-{long}",
  )
  expect_bad_option("--log={span}", "--log")
}

test "a log can't begin after the frame" with scenarios {
  expect_bad_option(
    each<Text>("--pace 2 --log 21-24", "--log 25", "--log {"9".repeat(18)}"),
    "--log",
  )
}

test "--only keeps those processors' lines, once each and in grid order" with scenarios {
  programs = "[A1] get right, put beam\n[B1] add 1, put left\n[A2] halt"
  added = """
    Cycle 1
      B1 a=1   x=0   y=0   2.2 put left (sends 1 to A1)
      A2 a=0   x=0   y=0   3.1 halt

    """
  expect_added(programs, "12", "--log 1 --only a2,F6,b1,A2", added)
  expect_added(
    programs,
    "12",
    "--only D4 --log 19-20",
    "Cycle 19\nCycle 20: row 0, column 1 is 2\n",
  )
}

test "--only takes names from A1 to F6, and needs --log" with scenarios {
  expect_bad_option(
    "--log 0 --only={each("", "G1", "A0", "A7", "A11", "A1,", ",A1", "A1,,B1")}",
    "--only",
  )
  expect_bad_option("--only A1", "--only")
}

test "if --log is given twice, the last one counts" with scenarios {
  programs = "[A1] add 1, put beam, get right\n[B1] get left\n"
  target = "lead 0\nblank 2\n11\n11\n"
  expected = """
    Result   Target
    !1       11
    !!       11

    The picture doesn't match.
    Right pixels: 1 of 4
    Late pixels:  3, first at row 0, column 0 (cycle 0)
    Wrong pixels: 0

    {waiting_table([("A1", 13), ("B1", 15)], out_of: 15, bytes: 5)}

    Deadlock since cycle 5:
      A1 waits to receive from B1
      B1 waits to receive from A1

    The first late pixel was due on cycle 0, and ready on cycle 1.
    Held up from cycle 0 to 0 by:
      A1 1.1 add 1: 1

    Cycle 10: row 1, column 0 is late
      A1 a=1   x=0   y=0   1.3 get right (waits for B1)
      B1 a=0   x=0   y=0   2.1 get left (waits for A1)

    """
  expect run_on(programs, target, "--log 0 --why --log 10")
    == CommandResult { exit_code: 1, stdout: expected }
}
