#!/bin/sh
# Runs one slip along a long row, where only a dozen blocks slide at once. It runs in an empty
# folder.
set -eu

# Takes the row's length, its weak block and a block to log along with the last. The time limit is
# far more than this needs, and far less than visiting the whole row in every tick would.
run() {
  printf 'blocks %s\nblock %s grip 3.9N\ntrench on %s\ntrench on %s\ncrank 70mm at 27mm/y\n' \
    "$1" "$2" "$3" "$1" > script
  timeout 60 "$PROGRAM" script --only log > out ||
    { echo "$1 blocks, from block $2: exit code $? (124 is too slow)"; exit 1; }
}

# Takes a block, its offset and its slip rate.
log() {
  cat <<END
TRENCH LOG AT BLOCK $1
The crew can tell a bed of 1.000 mm, and sees an offset of 1.000 mm.

Event 1: 0.000 mm down, 67d 13:53:52.000 ago, offset $2 mm, total $2 mm, slip 1

                                 What happened              The trench shows
Earthquakes                                  1                             1
Since the last                67d 13:53:52.000              67d 13:53:52.000
Mean interval                                -                             -
Shortest                                     -                             -
Longest                                      -                             -
Spread                                       -                             -
Slip rate, mm/y                         $3                        $3
END
}

run 100000 1 2
{ log 2 32.026 12.352; echo; log 100000 44.605 17.204; } | diff - out

run 100000 50000 1
{ log 1 44.602 17.203; echo; log 100000 44.602 17.203; } | diff - out

# The longest row, with the slip running both ways. Its two ends move alike.
run 1000000 500000 1
grep '^Event' out > events
if [ "$(grep -c ' slip 1$' events)" != 2 ] || [ "$(uniq events | wc -l)" != 1 ]; then
  echo "the longest row's ends had: $(cat events)"
  exit 1
fi
