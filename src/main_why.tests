// --why, alone and beside the log.
import server/scenarios { CommandResult }
import ./main { expect_added, run_on, waiting_table }

test "--why obeys --pace, and goes back past pixels that were on time" with scenarios {
  programs = "[A1] get right, put beam\n[B1] add 1, xor 0, or 0, put left\n"
  added = """
    The first late pixel was due on cycle 17, and ready on cycle 18.
    Held up from cycle 9 to 17 by:
      A1 1.1 get right: 1
      B1 2.1 add 1: 2
      B1 2.2 xor 0: 2
      B1 2.3 or 0: 2
      B1 2.4 put left: 2

    Cycle 13
      A1 a=2   x=0   y=0   1.1 get right (receives 3 from B1)
      B1 a=3   x=0   y=0   2.4 put left (sends 3 to A1)
    Cycle 14: row 0, column 2 is 3
      A1 a=3   x=0   y=0   1.2 put beam (sends 3 to the beam)
      B1 a=3   x=0   y=0   2.1 add 1
    Cycle 15
      A1 a=3   x=0   y=0   1.1 get right (waits for B1)
      B1 a=4   x=0   y=0   2.2 xor 0

    """
  expect_added(
    programs,
    "lead 8\npace 4\n1234\n5678\n",
    "--why --log 13-15 --only b1,F6,A1,B1",
    added,
    "--pace 3",
  )
}

test "a value may be ready several pixels later" with scenarios {
  programs = "[A1] get down, put beam\n[A2] get 2, put x\nrow: put up, loopx row\nget 3, put y\nidle: loopy idle\n"
  added = """
    The first late pixel was due on cycle 11, and ready on cycle 17.
    Held up from cycle 7 to 16 by:
      A1 1.1 get down: 1
      A2 2.1 get 2: 1
      A2 2.2 put x: 1
      A2 3.1 put up: 1
      A2 3.2 loopx row: 1
      A2 4.1 get 3: 1
      A2 4.2 put y: 1
      A2 5.1 loopy idle: 3

    Cycle 11: row 1, column 0 is late
      A1 a=2   x=0   y=0   1.1 get down (waits for A2)
      A2 a=3   x=0   y=3   5.1 loopy idle

    """
  expect_added(programs, "lead 6\npace 2\nblank 1\n22\n22\n22\n", "--why --log 11", added)
}

test "a value may be ready on the cycle just after the frame" with scenarios {
  programs = "[A1] add 1, add 1, put beam\n"
  added = """
    The first late pixel was due on cycle 4, and ready on cycle 5.
    Held up from cycle 3 to 4 by:
      A1 1.1 add 1: 1
      A1 1.2 add 1: 1

    """
  expect_added(programs, "lead 2\npace 2\n24\n", "--why", added)
}

test "a value that's never ready is followed back from the frame's last cycle" with scenarios {
  programs = "[A1] get right, put beam\n[B1] put left\nspin: add 2, jmp spin\n[A2] add 1\n"
  added = """
    The first late pixel was due on cycle 5, and never ready.
    Held up from cycle 0 to 8 by:
      B1 2.1 put left: 1
      B1 3.1 add 2: 4
      B1 3.2 jmp spin: 4

    """
  expect_added(programs, "lead 2\npace 3\n...\n", "--why", added)
}

test "--why blames a deadlock even if the frame's last cycle closes it" with scenarios {
  programs = "[A1] put beam, get right\n[B1] get right\n[C1] add 1, add 1, add 1, get left\n"
  added = """
    The first late pixel was due on cycle 2, and never ready.
    Held up by a deadlock.

    Cycle 2: row 0, column 1 is late
      A1 a=0   x=0   y=0   1.2 get right (waits for B1)
      B1 a=0   x=0   y=0   2.1 get right (waits for C1)
      C1 a=2   x=0   y=0   3.3 add 1

    """
  expect_added(programs, "lead 0\npace 2\n..\n", "--why --log 2", added)
}

test "--why blames a halted processor that the corner waits for through another" with scenarios {
  programs = "[A1] get right, put beam\n[B1] get right, put left\n[C1] get 7, put left, halt\n"
  added = """
    The first late pixel was due on cycle 20, and never ready.
    Held up by C1, which has halted.

    Cycle 19
    Cycle 20: row 0, column 1 is late

    """
  expect_added(programs, "77\n", "--why --log 19-20 --only D4", added)
}

test "--why blames a processor with no program, or a corner that has stopped" with scenarios {
  (programs, reason) = each(
    ("[A1] put down", "A2, which has no program"),
    ("[A1] unused:\n[C1] get down\n[C2] get up", "A1, which has no program"),
    ("[A1] add 1, halt", "A1, which has halted"),
  )
  added = "The first late pixel was due on cycle 0, and never ready.\nHeld up by {reason}.\n"
  expect_added(programs, "lead 0\n1", "--why", added)
}

test "a deadlock or a halt is named at once, however busy the others are" with scenarios {
  (programs, due, reason) = each(
    ("[A1] get right\n[B1] get left", 16, "a deadlock"),
    ("[A1] get right, put beam\n[B1] put left, halt", 65_551, "B1, which has halted"),
  )
  others = "A3 B3 C3 D3 E3 F3 A4 B4 C4 D4 E4 F4 A5 B5 C5 D5 E5 F5 A6 B6 C6 D6 E6 F6"
  expect_added(
    "{programs}\n[{others}] idle: jmp idle\n",
    "{".".repeat(38)}\n".repeat(50),
    "--why",
    "The first late pixel was due on cycle {due}, and never ready.\nHeld up by {reason}.\n",
    "--pace 65535",
  )
}

test "--why blames no deadlock or halt for a value that was ready before it" with scenarios {
  programs = "[A1] add 1, put beam, {each("get right", "get down", "halt")}\n[B1] get left"
  added = """
    The first late pixel was due on cycle 0, and ready on cycle 1.
    Held up from cycle 0 to 0 by:
      A1 1.1 add 1: 1

    """
  expect_added(programs, "lead 0\n{each("11", "1111")}", "--why", added)
}

test "--why finds no late pixel in a match that has deadlocks and hopeless waits" with scenarios {
  programs = """
    [A1] put beam, get right
    [C3] get right
    [D3] add 1, get left
    [A5] put down
    [A6 F6] put up
    [F5] halt
    [C2] get down

    """
  target = ".\n"
  waits = [
    ("A1", 16),
    ("C2", 17),
    ("C3", 17),
    ("D3", 16),
    ("A5", 17),
    ("F5", 0),
    ("A6", 17),
    ("F6", 17),
  ]
  expected = """
    Result
    .

    The picture matches.
    Right pixels: 1 of 1
    Late pixels:  0
    Wrong pixels: 0

    {waiting_table(waits, out_of: 17, bytes: 11)}

    Deadlock since cycle 1:
      C3 waits to receive from D3
      D3 waits to receive from C3
    Deadlock since cycle 0:
      A5 waits to send to A6
      A6 waits to send to A5

    A1 waits to receive from B1, which has no program.
    F6 waits to send to F5, which has halted.

    No pixel was late.

    """
  expect run_on(programs, target, "--why") == CommandResult { stdout: expected }
}

test "--why follows a report whose wide target is below the result" with scenarios {
  programs = "[A1] get 41, put x, get 1\nrow: put beam, loopx row\nget down\n"
  target = """
    blank 5
    111111111111111111111111111111111111111
    121111111111111111111111111111111111111

    """
  expected = """
    Result
    111111111111111111111111111111111111111
    11!!!!!!!!!!!!!!!!!!!!!!!!!!!!!!!!!!!!!

    Target
    111111111111111111111111111111111111111
    121111111111111111111111111111111111111

    The picture doesn't match.
    Right pixels: 40 of 78
    Late pixels:  37, first at row 1, column 2 (cycle 185)
    Wrong pixels: 1, first at row 1, column 1 (cycle 181): color 1 should be 2

    {waiting_table([("A1", 245)], out_of: 330, bytes: 8)}

    A1 waits to receive from A2, which has no program.

    The first late pixel was due on cycle 185, and never ready.
    Held up by A2, which has no program.

    """
  expect run_on(programs, target, "--why") == CommandResult { exit_code: 1, stdout: expected }
}
