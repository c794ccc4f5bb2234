#!/bin/sh
# Tests the output and exit codes of the built program, $PROGRAM. It runs in an empty folder.
set -eu

# Runs a command, saves what it prints in the files out and err, and checks its exit code.
expect_exit() {
  expected_code=$1
  shift
  code=0
  "$@" > out 2> err || code=$?
  if [ "$code" != "$expected_code" ]; then
    echo "$*: expected exit code $expected_code, but got $code: $(cat err)"
    exit 1
  fi
}

expect_text() {
  grep -qF -- "$2" "$1" || { echo "expected '$2' in $1, but got: $(cat "$1")"; exit 1; }
}

printf '/a\n/b\n' > in
expect_exit 0 "$PROGRAM" in --format text
expect_text out '2 pages = 1 card + 0 in 0 stacks + 1 orphan'

expect_exit 0 "$PROGRAM" in -o map.svg
expect_text map.svg '1 orphan page'
"$PROGRAM" - --out - < in | cmp - map.svg

expect_exit 2 "$PROGRAM" in -o in
expect_text err 'would replace the list'

# The list is just as safe when the shell opens it, under any of its names.
ln -s in link
for name in in link; do
  expect_exit 2 "$PROGRAM" -o "$name" < in
  expect_text err 'would replace the list'
  expect_text in /b
done
expect_exit 0 "$PROGRAM" -o map.svg < in

# So are the corrections, which may also come down a pipe.
echo 'skip /b' > fixes
ln -s fixes fixes-link
expect_exit 2 "$PROGRAM" in --corrections fixes -o fixes-link
expect_text err 'would replace the corrections'
expect_exit 0 "$PROGRAM" in --corrections fixes-link --format text
expect_text out '0 orphans + 1 skipped'
cat fixes | "$PROGRAM" in --corrections /dev/stdin --format text | cmp - out
expect_exit 2 "$PROGRAM" in --corrections .

expect_exit 2 "$PROGRAM" missing
expect_text err 'no such file or folder'

expect_exit 0 "$PROGRAM" --help
expect_text out usage
