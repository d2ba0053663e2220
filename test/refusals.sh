#!/bin/sh
# Runs the built program, $PROGRAM, on large files that have one bad line, by name and by a pipe.
set -eu

# Takes the whole message, and then the program's arguments.
expect_refusal() {
  expected="brigade: $1"
  shift
  code=0
  timeout 20 "$PROGRAM" "$@" > out 2> err || code=$?
  if [ "$code" != 2 ] || [ -s out ] || [ "$(cat err)" != "$expected" ]; then
    echo "expected '$expected', but got exit code $code and '$(cat err)'"
    exit 1
  fi
}

# Takes a line's number, and what's wrong with it.
expect_bad_picture() {
  expect_refusal "picture:$1: $2" programs picture
  cat picture | expect_refusal "/dev/stdin:$1: $2" programs /dev/stdin
}

echo '[A1] put beam' > programs
row=$(awk 'BEGIN { for (i = 0; i < 256; i++) printf "0123456789abcdef" }')
awk -v row="$row" 'BEGIN { for (i = 0; i < 2048; i++) print row }' > half

hash="# isn't a color: for a comment, put spaces around it"
{ cat half; echo "#${row#?}"; cat half; } > picture
expect_bad_picture 2049 "$hash"
{ cat half half; printf '%s#' "$row"; } > picture
expect_bad_picture 4097 "$hash"
{ cat half half | tr -d '\n'; echo '#.'; } > picture
expect_bad_picture 1 "$hash"

cr='a line must end with LF or CR LF, and not with CR alone'
{ cat half; printf '%s # a\r' "$row"; cat half; } > picture
expect_bad_picture 2049 "$cr"
{ cat half half; printf '%s\r' "$row"; } > picture
expect_bad_picture 4097 "$cr"
{ echo '# rows'; cat half half; } | tr '\n' '\r' > picture
expect_bad_picture 1 "$cr"

{ sed 's/^/#/' half; printf '# count\r[A1] put beam\n'; } > hidden
expect_refusal "hidden:2049: $cr" hidden half
cat hidden | expect_refusal "/dev/stdin:2049: $cr" /dev/stdin half
