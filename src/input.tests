// These run the whole command, on pictures that take more than one read.
import server/scenarios
import ./main { drawn_with_hash, lone_cr, ramp, refused, relay, run_on, stuck }

test "a row may be longer than a read" with scenarios {
  wide = "{"1".repeat(read_size + 5)}\n".repeat(2)
  expect run_on(stuck, wide).stdout.contains("Right pixels: 1 of {2 * read_size + 10}\n")
}

test "a picture is the same wherever a read ends in it" with scenarios {
  text = "\nlead 2\r\npace 2\n123\r\n456"
  comment = "# ".pad_end(read_size - each(0..=text.size), '#')
  expect run_on(relay, comment + text) == run_on(relay, ramp)
}

test "a bad line is refused wherever a read ends in it" with scenarios {
  (rest, message) =
    each(("\n1\r\n1\r", lone_cr), ("\n1\r\n#\r1\n", lone_cr), ("\n1\r\n#1\r\n", drawn_with_hash))
  comment = "# ".pad_end(read_size - each(0..=rest.size))
  expect run_on("", comment + rest) == refused("t.pic:3", message)
}
