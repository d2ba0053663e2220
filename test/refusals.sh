#!/bin/sh
# Runs the built program, $PROGRAM, on large files that have one bad line, by name and by a pipe.
set -eu

# Takes the whole message, and then the program's arguments.
expect_refusal() {
  expected="brigade: $1"
  shift
  code=0
  timeout 20 "$PROGRAM" "$@" > out 2> err || code=$?
  if [ "$code" != 2 ] || [ -s out ] || [ "$(cat err)" != "$expected" ]; then
    echo "expected '$expected', but got exit code $code and '$(cat err)'"
    exit 1
  fi
}

# Takes a line's number, and what's wrong with it.
expect_bad_picture() {
  expect_refusal "picture:$1: $2" programs picture
  cat picture | expect_refusal "/dev/stdin:$1: $2" programs /dev/stdin
}

echo '[A1] put beam' > programs
row=$(awk 'BEGIN { for (i = 0; i < 256; i++) printf "0123456789abcdef" }')
awk -v row="$row" 'BEGIN { for (i = 0; i < 2048; i++) print row }' > half

hash="# isn't a color: for a comment, put spaces around it"
{ cat half; echo "#${row#?}"; cat half; } > picture
expect_bad_picture 2049 "$hash"
{ cat half half; printf '%s#' "$row"; } > picture
expect_bad_picture 4097 "$hash"
{ cat half half | tr -d '\n'; echo '#.'; } > picture
expect_bad_picture 1 "$hash"
