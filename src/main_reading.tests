// Comments and line endings in files that are accepted.
import server/scenarios { CommandResult }
import ./main { run_on, waiting_table }

test "a # that isn't part of a drawn row begins a comment" with scenarios {
  expected = """
    Result
    123
    456

    The picture matches.
    Right pixels: 6 of 6
    Late pixels:  0
    Wrong pixels: 0

    {waiting_table([("A1", 15)], out_of: 27, bytes: 3)}

    """
  programs = "####\n#add 1\n[A1] add 1, put beam#1\n"
  expect run_on(programs, "#note\n#\n# .##.\npace 2#4\n123#top\n456 ##\n")
    == CommandResult { stdout: expected }
}

test "lines may end with CR LF, and the last needs no ending" with scenarios {
  expected = """
    Result   Target
    123      123
    456      457

    The picture doesn't match.
    Right pixels: 5 of 6
    Late pixels:  0
    Wrong pixels: 1, first at row 1, column 2 (cycle 36): color 6 should be 7

    {waiting_table([("A1", 25)], out_of: 37, bytes: 3)}

    """
  expect run_on("# count\r\n[A1] add 1\r\nput beam\r\n", "# two rows\r\n123 # a\r\n\r\n457")
    == CommandResult { exit_code: 1, stdout: expected }
}

test "a picture may begin with a byte order mark, and a heading may be in lower case"
    with scenarios {
  programs = "[a1] add 1, put beam\n"
  target = "\u{feff}pace 2\n123\n456\n"
  expected = """
    Result
    123
    456

    The picture matches.
    Right pixels: 6 of 6
    Late pixels:  0
    Wrong pixels: 0

    {waiting_table([("A1", 15)], out_of: 27, bytes: 3)}

    """
  expect run_on(programs, target) == CommandResult { stdout: expected }
}
