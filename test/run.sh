#!/bin/sh
# Tests the output and exit codes of the built program, $PROGRAM. It runs in an empty folder.
set -eu

# Runs a command, saves what it prints in the files out and err, and checks its exit code.
expect_exit() {
  expected_code=$1
  shift
  code=0
  "$@" > out 2> err || code=$?
  if [ "$code" != "$expected_code" ]; then
    echo "$*: expected exit code $expected_code, but got $code: $(cat err)"
    exit 1
  fi
}

expect_text() {
  grep -qF -- "$2" "$1" || { echo "expected '$2' in $1, but got: $(cat "$1")"; exit 1; }
}

printf '[A1] add 1, put beam\n' > programs
printf 'pace 2\n123\n456\n' > picture
expect_exit 0 "$PROGRAM" programs picture
expect_text out 'The picture matches.'

expect_exit 1 "$PROGRAM" programs picture --pace 1
expect_text out '1!2      123'

expect_exit 2 "$PROGRAM" programs missing
expect_text err 'no such file or folder'

expect_exit 3 sh -c '"$PROGRAM" programs picture >&-'
expect_text err 'the output is incomplete'

expect_exit 0 "$PROGRAM" --help
expect_text out usage

for option in --help -h; do
  for output in '> /dev/full' '>&-'; do
    expect_exit 3 sh -c "\"\$PROGRAM\" $option $output"
    expect_text err 'the output is incomplete'
  done
done
