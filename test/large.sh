#!/bin/sh
# Runs the built program, $PROGRAM, on millions of pixels and on the slowest beam.
set -eu

# One brigade snakes through all 36 processors, so that nobody ever rests.
cat > snake <<'END'
[A1] get right, put beam
[B1 C1 D1 E1 B3 C3 D3 E3 B5 C5 D5 E5] get right, put left
[B2 C2 D2 E2 B4 C4 D4 E4 B6 C6 D6 E6] get left, put right
[F1 F3 F5] get down, put left
[F2 F4 F6] get left, put up
[A2 A4] get down, put right
[A3 A5] get right, put up
[A6] put right, add 1
END

awk 'BEGIN {
  print "lead 35"
  print "pace 2"
  for (i = 0; i < 64; i++) row = row "0123456789abcdef"
  for (i = 0; i < 1024; i++) print row
}' > picture

"$PROGRAM" snake picture > out
grep -qx 'Right pixels: 1048576 of 1048576' out

# This frame has 68 billion cycles, so it only ends in time if the idle ones are skipped.
timeout 60 "$PROGRAM" snake picture --pace 65535 > out
grep -qx 'Right pixels: 1048576 of 1048576' out
grep -qx 'Waiting cycles, out of 68718362661' out

# The ring's counter in C2 deadlocks it halfway down a frame of 4096 by 4096.
cat > ring <<'END'
[A1] put beam, put right, get down
[B1] get left, add 1, put down
[A2] get right, put up
[B2] top: get up, put left, loopx top, loopy top, put right
[C2] get 128, put x, top: get left, loopx top, put left
END

# With this source, the snake is never in the same state twice.
sed 's/^\[A6\].*/[A6] top: put right, add 1, loopx top, add 3, loopy top, add 1/' snake > endless

awk 'BEGIN {
  print "lead 35"
  for (i = 0; i < 256; i++) row = row "0123456789abcdef"
  for (i = 0; i < 4096; i++) print row
}' > square
{ cat square; echo 'blank 3'; } > blanks

# The checksums are from a version that ran every cycle, and printed a pixel at a time.
expect_checksum() {
  expected=$1
  shift
  found=$("$PROGRAM" "$@" | cksum)
  [ "$found" = "$expected" ] || { echo "$*: expected $expected, but got $found"; exit 1; }
}

expect_checksum '2046694155 16781901' snake square --pace 2
expect_checksum '852972015 306195021' snake square --pace 2 --style color
expect_checksum '2662115330 33563332' snake blanks --pace 1
expect_checksum '3952562811 33563402' ring square --pace 6
expect_checksum '2008767154 473010729' ring blanks --pace 7 --style color
expect_checksum '3290937093 33563295' endless square
expect_checksum '441518253 33563295' endless blanks
cat square | expect_checksum '2046694155 16781901' snake /dev/stdin --pace 2

# This checksum is of the ring's output in color above, with those two colors replaced in its text.
{ echo 'color . ffffff'; cat blanks; echo 'color 3 8b5a2b'; } > painted
expect_checksum '694524393 477741612' ring painted --pace 7 --style color
cat painted | expect_checksum '694524393 477741612' ring /dev/stdin --pace 7 --style color
expect_checksum '2662115330 33563332' snake painted --pace 1
