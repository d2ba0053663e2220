#!/bin/sh
# Runs the built program, $PROGRAM, on a wide picture that has many comments among its rows.
set -eu

echo '[A1] get 1, put beam' > programs
awk 'BEGIN {
  row = "1"
  for (i = 0; i < 21; i++) row = row row
  print row
  for (i = 0; i < 1048576; i++) print "# 11"
  print row
}' > picture

# Each takes a fraction of a second, unless a comment costs as much as a row.
timeout 20 "$PROGRAM" programs picture > out
grep -qx 'Right pixels: 4194304 of 4194304' out

cat picture | timeout 20 "$PROGRAM" programs /dev/stdin > out
grep -qx 'Right pixels: 4194304 of 4194304' out
