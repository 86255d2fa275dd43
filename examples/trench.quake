# Ten years at the Alpine Fault's rate, as a trench would record them. Slips merge where a drought
# lays nothing between them, and where a flood strips their beds. The crew misses the smallest.
blocks 8 mass 500g spring 60N/m link 70N/m grip 3N sliding 70%
block 1 grip 2.2N
block 3-4 grip 5N
block 6 grip 2.6N
block 8 grip 4N

trench on 4 bed 2mm sees 20mm

sediment 6mm/y
crank 108mm at 27mm/y

sediment 0mm/y  # the drought
crank 54mm at 27mm/y

sediment 6mm/y
crank 54mm at 27mm/y
erode 10mm  # the flood
crank 54mm at 27mm/y
