#!/bin/sh
# Runs the built program, $PROGRAM, with --log and --why on frames of 16 million pixels.
set -eu

# Takes the program's arguments, and on standard input the lines that its output must end with.
expect_ending() {
  cat > expected
  timeout 60 "$PROGRAM" "$@" | tail -n "$(($(wc -l < expected)))" | diff expected -
}

awk 'BEGIN {
  for (i = 0; i < 256; i++) row = row "0123456789abcdef"
  for (i = 0; i < 4096; i++) print row
}' > rows
{ printf 'lead 0\nblank 3\n'; cat rows; } > square
{ printf 'lead 0\nblank 3\n'; tr -d '\n' < rows; } > line

# B1 works on each of 67 billion cycles, so only the shortcuts reach the last of them in time.
printf '[A1] put beam, add 1\n[B1] add 1\n' > busy
expect_ending busy square --pace 4000 --log 67108872285 <<'END'
Cycle 67108872285: row 4095, column 4095 is 15
  A1 a=255 x=0   y=0   1.1 put beam (sends 255 to the beam)
  B1 a=93  x=0   y=0   2.1 add 1
END

expect_ending busy line --pace 4000 --log 67108859999-99999999999 --only B1 <<'END'
Cycle 67108859999
  B1 a=95  x=0   y=0   2.1 add 1
Cycle 67108860000: row 0, column 16777215 is 15
  B1 a=96  x=0   y=0   2.1 add 1
END

# C1 counts to 2^23 before it sends anything, and all of that is charged.
cat > slow <<'END'
[A1] get right, put beam
[B1] get right, put left
[C1] top: loopx top, loopy top, add 1, jpos top, put left
END

expect_ending slow square --why <<'END'
The first late pixel was due on cycle 0, and ready on cycle 8421634.
Held up from cycle 0 to 8421633 by:
  A1 1.1 get right: 1
  B1 2.1 get right: 1
  C1 3.1 loopx top: 8388608
  C1 3.2 loopy top: 32768
  C1 3.3 add 1: 128
  C1 3.4 jpos top: 128
END

# This frame has a trillion cycles, so it only ends in time if the idle ones are skipped.
printf '[A1] put beam, get right\n[B1] get left\n' > stuck
expect_ending stuck square --pace 65535 --why <<'END'
The first late pixel was due on cycle 65535, and never ready.
Held up by a deadlock.
END

# Here none is idle, so the answer has to come from the frame that has already run.
echo '[F6] idle: jmp idle' >> stuck
expect_ending stuck square --pace 65535 --why <<'END'
The first late pixel was due on cycle 65535, and never ready.
Held up by a deadlock.
END
