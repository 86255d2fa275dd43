#!/bin/sh
# Runs long and wide scripts through the built program, and adds up each printed catalog.
set -eu

# Checks that a script gives at least so many slips, and that each block's movements add up to its
# final offset, both to the micrometre and in whole millimetres.
check() {
  "$PROGRAM" "$1" > "$1.out"
  add_up "$1" "$2"
  "$PROGRAM" "$1" --only catalog --whole-mm > "$1.whole.out"
  add_up "$1.whole" "$2"
}

add_up() {
  awk -v name="$1" -v least="$2" '
    /^Slip / { slips += 1 }
    /^Final offsets/ { is_final = 1 }
    $1 ~ /^\[[0-9]+\]$/ {
      for (i = 1; i < NF; i += 2) {
        distance = $(i + 1)
        sub(/\./, "", distance)
        total[$i] += is_final ? -distance : distance
      }
    }
    END {
      for (block in total) if (total[block] != 0) { print name ": " block " is out"; exit 1 }
      if (!is_final || slips < least) { print name ": only " slips + 0 " slips"; exit 1 }
    }' "$1.out"
}

cat > millennia <<'END'
blocks 32 spring 40N/m link 150N/m grip 3N sliding 75%
block 11-22 grip 9N sliding 50%
block 14 grip 12N
block 27 grip 5N
tower Chimney on 16
trench on 16
crank 54m at 27mm/y
crank -10m over 1d
END
check millennia 20000

awk 'BEGIN {
  print "blocks 1000 link 70N/m"
  for (i = 1; i <= 1000; i++) print "block " i " grip " 2000 + i * i * 37 % 4001 "mN"
  print "crank 300mm at 27mm/y"
}' > wide
check wide 4000

# The longest time and the whole track, with slips of hundreds of metres.
cat > longest <<'END'
blocks 1 mass 100g spring 1N/m grip 1000N sliding 10%
tower Chimney on 1 period 5s damping 1% limit 1m
trench on 1
crank 999km over 100000000y
END
check longest 500
