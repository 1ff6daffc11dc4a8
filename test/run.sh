#!/bin/sh
# Tests the output and exit codes of the built program, $PROGRAM. It runs in an empty folder.
set -eu

# Runs a command, saves what it prints in the files out and err, and checks its exit code.
expect_exit() {
  expected_code=$1
  shift
  code=0
  "$@" > out 2> err || code=$?
  if [ "$code" != "$expected_code" ]; then
    echo "$*: expected exit code $expected_code, but got $code: $(cat err)"
    exit 1
  fi
}

expect_text() {
  grep -qF -- "$2" "$1" || { echo "expected '$2' in $1, but got: $(cat "$1")"; exit 1; }
}

mkdir photos
printf 'P6\n1 1\n255\n((2' > photos/mug.ppm
cp photos/mug.ppm original
echo 'brighten 25' > look
printf 'P6\n1 1\n255\n22?' > expected

expect_exit 0 "$PROGRAM" look photos new/spring
cmp expected new/spring/mug.ppm

# No link or roundabout path lets a run change an original.
ln -s photos alias
expect_exit 2 "$PROGRAM" look photos alias
expect_text err 'the originals would be lost'
expect_exit 2 "$PROGRAM" look photos missing/../photos

# With --subfolders, an OUT inside PHOTOS is refused by any path, and one that is beside it is not.
for inside in photos/.new photos/new/. alias/new/spring "$PWD/new/../photos/out"; do
  expect_exit 2 "$PROGRAM" look photos "$inside" --subfolders
  expect_text err "adjust: with --subfolders, OUT can't be inside PHOTOS"
done
ln -s photos/out dangling
expect_exit 2 "$PROGRAM" look photos dangling --subfolders
[ "$(ls -A photos)" = mug.ppm ]
expect_exit 0 "$PROGRAM" look alias photos/../photos-new/spring/. --subfolders

mkdir soft hard
ln -s ../photos/mug.ppm soft/mug.ppm
ln photos/mug.ppm hard/mug.ppm
expect_exit 1 "$PROGRAM" look photos soft
expect_exit 1 "$PROGRAM" look soft photos --replace
expect_exit 2 "$PROGRAM" look photos hard
expect_text err 'adjust: hard/mug.ppm would be replaced'
expect_exit 0 "$PROGRAM" look photos hard --replace
cmp expected hard/mug.ppm
cmp original photos/mug.ppm

# Pictures that each fit in memory are all written, though they don't fit side by side.
mkdir crowd
{ echo 'P3 2000 2000 255'; yes '100 100 100' | head -n 4000000; } > text
for name in 1 2 3 4; do ln text "crowd/$name.ppm"; done
expect_exit 0 env STET_MEMORY=200M "$PROGRAM" look crowd all

# A picture that doesn't fit in memory is reported, and the others are still written. It's sparse.
mkdir mixed
cp original mixed/binary.ppm
cp original mixed/huge.ppm
dd if=/dev/null of=mixed/huge.ppm bs=1048576 seek=1024 2> /dev/null
printf 'P3 1 1 255 40 40 50' > mixed/text.ppm
expect_exit 1 env STET_MEMORY=200M "$PROGRAM" look mixed rest
expect_text err 'adjust: mixed/huge.ppm: the work ran out of memory'
expect_text err 'adjust: wrote 2 of 3 pictures'
cmp expected rest/binary.ppm
expect_text rest/text.ppm '50 50 63'

# So is a sound binary picture, whose burned pixels might need more room than any machine has.
mkdir vast
cp original vast/binary.ppm
printf 'P6 1000000 1000000 255\n\360\360\360' > vast/huge.ppm
dd if=/dev/null of=vast/huge.ppm bs=1 seek=3000000000023 2> /dev/null
ulimit -f 100000  # If it isn't refused, it mustn't fill the disk.
expect_exit 1 env STET_MEMORY=200M "$PROGRAM" look vast small --allow-white 50
expect_text err 'adjust: vast/huge.ppm: the work ran out of memory'
expect_text err 'adjust: wrote 1 of 2 pictures'
cmp expected small/binary.ppm

# With a backdrop line, each picture is held whole, so that one doesn't fit at any allowance.
printf 'backdrop 235\nbrighten 25\n' > studio
expect_exit 1 env STET_MEMORY=200M "$PROGRAM" studio vast whitened --allow-white 100
expect_text err 'adjust: vast/binary.ppm: no backdrop found'
expect_text err 'adjust: vast/huge.ppm: the work ran out of memory'
cmp expected whitened/binary.ppm

expect_exit 0 "$PROGRAM" --help
expect_text out usage
