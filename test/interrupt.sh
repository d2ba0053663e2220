#!/bin/sh
# Runs the built program, $PROGRAM, with a --why that would take about an hour, and stops it.
set -eu

echo '[A1] spin: jmp spin' > programs
awk 'BEGIN {
  for (i = 0; i < 2001; i++) row = row "."
  for (i = 0; i < 2001; i++) print row
}' > picture
"$PROGRAM" programs picture --pace 65535 > report || [ $? = 1 ]

# Takes where the output goes. The whole report has to come to the file out during the wait.
expect_report() {
  timeout 60 "$PROGRAM" programs picture --pace 65535 --why > "$1" &
  tool=$!
  timeout 20 sh -c 'until cmp -s report out; do sleep 0.1; done' || true
  kill "$tool"
  wait
  cmp report out
  rm out
}

expect_report out

mkfifo pipe
cat pipe > out &
expect_report pipe

# A report that can't be written ends the run, with no wait.
code=0
timeout 20 "$PROGRAM" programs picture --pace 65535 --why > /dev/full 2> err || code=$?
[ "$code" = 3 ]
grep -q 'the output is incomplete' err
