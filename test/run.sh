#!/bin/sh
# Tests the output and exit codes of the built program, $PROGRAM. It runs in an empty folder.
set -eu

# Runs a command, saves what it prints in the files out and err, and checks its exit code.
expect_exit() {
  expected_code=$1
  shift
  code=0
  "$@" > out 2> err || code=$?
  if [ "$code" != "$expected_code" ]; then
    echo "$*: expected exit code $expected_code, but got $code: $(cat err)"
    exit 1
  fi
}

expect_text() {
  grep -qF -- "$2" "$1" || { echo "expected '$2' in $1, but got: $(cat "$1")"; exit 1; }
}

printf 'blocks 1 spring 100N/m grip 4N sliding 75%%\ncrank 70mm at 1mm/y\n' > lone
expect_exit 0 "$PROGRAM" lone
expect_text out 'Slip 2 at 60y 1d 02:16:48.000, crank 60.003 mm, from block 1, for 0.223 s'

echo 'blocks many' > wrong
expect_exit 1 "$PROGRAM" wrong
expect_text err "line 1: expected a whole number, but found 'many'"

expect_exit 2 "$PROGRAM" missing
expect_text err 'no such file or folder'

expect_exit 0 "$PROGRAM" --help
expect_text out usage

to_full_disk() { "$@" > /dev/full; }
to_closed_output() { "$@" >&-; }

# Whatever the program has to print, and however that's lost, it says so and exits with 3.
for args in --help -h 'lone --help' lone 'lone --whole-mm' \
  'lone --only traces' 'lone --only catalog' 'lone --only layers' 'lone --only log'; do
  for lose in to_full_disk to_closed_output; do
    if [ "$lose" = to_full_disk ] && [ ! -w /dev/full ]; then continue; fi
    expect_exit 3 "$lose" "$PROGRAM" $args
    expect_text err 'the output is incomplete'
  done
done
