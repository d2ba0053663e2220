#!/bin/sh
# Runs the built program, $PROGRAM, on a million pixels and on the slowest beam.
set -eu

# One brigade snakes through all 36 processors, so that nobody ever rests.
cat > snake <<'END'
[A1] get right, put beam
[B1 C1 D1 E1 B3 C3 D3 E3 B5 C5 D5 E5] get right, put left
[B2 C2 D2 E2 B4 C4 D4 E4 B6 C6 D6 E6] get left, put right
[F1 F3 F5] get down, put left
[F2 F4 F6] get left, put up
[A2 A4] get down, put right
[A3 A5] get right, put up
[A6] put right, add 1
END

awk 'BEGIN {
  print "lead 35"
  print "pace 2"
  for (i = 0; i < 64; i++) row = row "0123456789abcdef"
  for (i = 0; i < 1024; i++) print row
}' > picture

"$PROGRAM" snake picture > out
grep -qx 'Right pixels: 1048576 of 1048576' out

# This frame has 68 billion cycles, so it only ends in time if the idle ones are skipped.
timeout 60 "$PROGRAM" snake picture --pace 65535 > out
grep -qx 'Right pixels: 1048576 of 1048576' out
grep -qx 'Waiting cycles, out of 68718362661' out
