#!/bin/sh
# Logs a full catalog, over 99.9 million years in which the ground changes 200,000 times. It runs in
# an empty folder.
set -eu

# The block slips 32 um every 99.9 years, which is ten times in each stroke. A stroke lays 99.9 mm
# and loses 25 mm, so its last two slips merge, along with the next stroke's first.
awk 'BEGIN {
  print "blocks 1 mass 100g spring 10000N/m grip 0.5N"
  print "trench on 1 sees 33um"
  print "crank 50um over 1ms"
  for (i = 0; i < 100000; i++) print "sediment 0.1mm/y\ncrank 320um over 999y\nerode 25mm"
}' > script
"$PROGRAM" script --only log > out

# From the top, each line has to take up the slips where the line above left off.
awk -v next_slip=1000000 '
  /^(Event|Missed)/ {
    if ($NF != next_slip) { print "expected slip " next_slip " in: " $0; exit 1 }
    next_slip = ($(NF - 1) == "to" ? $(NF - 2) : $NF) - 1
  }' out

tail -n 10 out > end
diff - end <<'END'
Missed: 7489999.688 mm down, 99899996y 320d 12:22:30.000 ago, offset 0.032 mm, total 32000.000 mm, slip 1

                                 What happened              The trench shows
Earthquakes                            1000000                        100000
Since the last           96y 284d 00:22:30.000         96y 284d 00:22:30.000
Mean interval            99y 328d 12:00:00.000        998y 364d 15:14:55.220
Shortest                 99y 328d 12:00:00.000         899y 36d 12:00:00.000
Longest                  99y 328d 12:00:00.000          999y 0d 00:00:00.000
Spread                                      0%                            0%
Slip rate, mm/y                          0.000                         0.000
END
