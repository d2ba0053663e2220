// Input that is refused, and the message for it.
import server/scenarios { CommandResult, run_command }
import ./main { drawn_with_hash, lone_cr, ramp, refused, relay, run_on, with_files }

test "bad input is named, with its line" with scenarios {
  expect run_on("[A1]\nget rihgt\n", ramp)
    == refused("p.asm:2", "get takes up, down, left, right, a, x, y or a number from 0 to 255")
  expect run_on(relay, relay).stderr.starts_with("brigade: t.pic:1: expected lead")
  expect run_on(relay, ramp, "--pace 0").exit_code == 2
  with_files(relay, ramp, () => {
    expect run_command("p.asm x") == refused("x", "no such file or folder")
    expect run_command("p.asm").exit_code == 2
  })
}

test "a picture that isn't UTF-8 is refused as that, whatever else is wrong" with scenarios {
  bad = concat([each("1\n# ", "1\n22\n# "), [u8(0xff)]])
  with_files(relay, bad, () => {
    as_programs = run_command("t.pic p.asm")
    expect run_command("p.asm t.pic") == CommandResult { exit_code: 2, stderr: as_programs.stderr }
  })
}

test "a picture that's drawn with # is refused" with scenarios {
  (target, line) = each(
    (".##.\n#..#\n#..#\n.##.\n", 1),
    ("....\n####\n....\n", 2),
    ("pace 4\n....\n####\n....\n", 3),
    ("# a post\n....\n  ...# edge\n", 3),
  )
  expect run_on("[A1] put beam\n", target) == refused("t.pic:{line}", drawn_with_hash)
}

test "a CR alone is refused in either file" with scenarios {
  counter = "[A1] add 1, put beam\n"
  expect run_on(counter, "123 # a\r999\r") == refused("t.pic:1", lone_cr)
  expect run_on("# count\r[A1] add 1, put beam\r", "123\n456\n") == refused("p.asm:1", lone_cr)
  expect run_on(counter, "123\r\n4#6\r") == refused("t.pic:2", lone_cr)
}

test "a programs file is refused at its first bad line" with scenarios {
  not_the_corner = "only A1 reaches the beam, and this is B1"
  (programs, line, message) = each<(Str, Int, Str)>(
    ("[A1] top: add 1\n[A1]\njmp top\n", 2, "A1 already has a program"),
    ("[B1] put beam\n[A1] bogus\n", 1, not_the_corner),
    ("[A1] get up\njmp nowhere\n", 1, "A1 is at the edge, so it can't use up"),
    ("[A1 B1] get right\nput beam\nget left\nbogus\n# a\rb\n", 2, not_the_corner),
    ("[A1] jmp nowhere\nbogus\n[Z9] add 1\n", 1, "there's no label 'nowhere'"),
    ("[A1] jmp end\nbogus, end: add 1\n", 2, "'bogus' isn't an instruction"),
  )
  expect run_on(programs, ".\n") == refused("p.asm:{line}", message)
}

// Puts a CR at each place in a good file, and expects it to be refused unless it makes a CR LF.
fn expect_only_cr_lf(name: Str, text: Str, run_with: fn(Str) -> CommandResult) {
  usual = run_with(text)
  expect usual.exit_code == 0
  for at in 0..=text.size {
    (before, after) = (text[..at], text[at..])
    refusal = refused("{name}:{1 + before.count("\n")}", lone_cr)
    is_paired = after.starts_with("\n") and not before.ends_with("\r")
    expect run_with("{before}\r{after}") == if is_paired { usual } else { refusal }
  }
}

test "wherever a CR is put, it's refused with its line or changes nothing" with scenarios {
  ending = each("", "\n", "\r\n")
  programs = "# count\n\n[A1] top: add 1 # a\r\n  put beam, jmp top{ending}"
  target = "# rows\n\npace 4\r\n123 # a\n456\n789\r\n# {"-".repeat(32)}\nabc{ending}"
  expect_only_cr_lf("p.asm", programs, text => run_on(text, target))
  expect_only_cr_lf("t.pic", target, text => run_on(programs, text))
}

test "the hint for a mistyped line mentions color" with scenarios {
  hint = "expected lead, pace, blank, color or a row of hex digits and periods"
  expect run_on("[A1] put beam\n", ".3\ncolour 3 8b5a2b\n") == refused("t.pic:2", hint)
}

test "what has a space in it isn't a label, so a jump to it above is the first mistake"
    with scenarios {
  expect run_on("[A1] jmp end\nget 1 end:\n", ".\n") == refused("p.asm:1", "there's no label 'end'")
}

test "a bad color line is reported before a bad row below it" with scenarios {
  expect run_on("[A1] put beam\n", "pace 2\n12\ncolor 7 FF00fF\n123\n")
    == refused("t.pic:3", "ff00ff is kept for late pixels: choose another color")
}
