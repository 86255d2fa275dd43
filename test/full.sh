#!/bin/sh
# Fills the catalog, which holds 1,000,000 slips. It runs in an empty folder.
set -eu

# This block slips once for each 32 um, from 51 um on.
row='blocks 1 mass 100g spring 10000N/m grip 0.5N'

cat > overfull <<END
$row
# The slip that is one too many begins in the last millisecond of line 4.
crank 32m at 27mm/y
crank 51um at 27mm/y
crank 1mm over 1s
END
echo 'quake: line 4: the catalog is full at 1000000 slips, with the crank at 32000.051 mm' > message
for only in '' '--only traces' '--only catalog' '--only layers' '--only log'; do
  code=0
  "$PROGRAM" overfull $only > out 2> err || code=$?
  if [ "$code" != 1 ] || [ -s out ] || ! cmp -s err message; then
    echo "overfull $only: exit code $code, $(wc -c < out) bytes of record, and: $(cat err)"
    exit 1
  fi
done

# One micrometre less makes exactly 1,000,000 slips, which are printed whole.
printf '%s\ncrank 32000050um at 27mm/y\n' "$row" > full
"$PROGRAM" full > out
slips=$(grep -c '^Slip ' out)
[ "$slips" = 1000000 ] || { echo "full: $slips slips were listed"; exit 1; }

# Each slip is 0.032 mm, so nearly all are shown as 0, and they still have to add up.
"$PROGRAM" full --only catalog --whole-mm > out
awk '$1 == "[1]" { count[$2] += 1 } END { for (mm in count) print mm ": " count[mm] }' out |
  sort -n > counts
printf '0: 968000\n1: 32000\n32000: 1\n' | diff - counts

"$PROGRAM" full --only layers > out
diff - out <<'END'
LAYERS OF OFFSET
Each column is a block, and its height is its offset in mm.
Each layer is several slips, and has its first one's number if there's room.
   ~~~~ slips 875001 to 1000000
   oooo slips 750001 to 875000
   ████ slips 625001 to 750000
   ==== slips 500001 to 625000
   ▒▒▒▒ slips 375001 to 500000
   ···· slips 250001 to 375000
   ▓▓▓▓ slips 125001 to 250000
   ░░░░ slips 1 to 125000

32000.000 ┬~~~~~~~~
          │~~~~~~~~
          │oooooooo
          │oooooooo
24000.000 ┬████████
          │████████
          │========
          │========
16000.000 ┬▒▒▒▒▒▒▒▒
          │▒▒▒▒▒▒▒▒
          │········
          │········
 8000.000 ┬▓▓▓▓▓▓▓▓
          │▓▓▓▓▓▓▓▓
          │░░ 1 ░░░
          │░░░░░░░░
    0.000 └────────
    block     1
END
