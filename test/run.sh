#!/bin/sh
# Tests the output and exit codes of the built program, $PROGRAM. It runs in an empty folder.
set -eu

# Runs a command, saves what it prints in the files out and err, and checks its exit code.
expect_exit() {
  expected_code=$1
  shift
  code=0
  "$@" > out 2> err || code=$?
  if [ "$code" != "$expected_code" ]; then
    echo "$*: expected exit code $expected_code, but got $code: $(cat err)"
    exit 1
  fi
}

expect_text() {
  grep -qF -- "$2" "$1" || { echo "expected '$2' in $1, but got: $(cat "$1")"; exit 1; }
}

mkdir photos
printf 'P6\n1 1\n255\n((2' > photos/mug.ppm
cp photos/mug.ppm original
echo 'brighten 25' > look
printf 'P6\n1 1\n255\n22?' > expected

expect_exit 0 "$PROGRAM" look photos new/spring
cmp expected new/spring/mug.ppm

# No link or roundabout path lets a run change an original.
ln -s photos alias
expect_exit 2 "$PROGRAM" look photos alias
expect_text err 'the originals would be lost'
expect_exit 2 "$PROGRAM" look photos missing/../photos

mkdir soft hard
ln -s ../photos/mug.ppm soft/mug.ppm
ln photos/mug.ppm hard/mug.ppm
expect_exit 1 "$PROGRAM" look photos soft
expect_exit 1 "$PROGRAM" look soft photos
expect_exit 0 "$PROGRAM" look photos hard
cmp expected hard/mug.ppm
cmp original photos/mug.ppm

expect_exit 0 "$PROGRAM" --help
expect_text out usage
