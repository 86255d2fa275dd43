# A table-top demonstration: eight blocks, two rough patches and two towers.
blocks 8 mass 500g spring 60N/m link 70N/m grip 3N sliding 70%
block 1 grip 2.2N
block 3-4 grip 5N
block 6 grip 2.6N
block 8 grip 4N

pen on 4
tower Chimney on 3 period 0.4s damping 12% limit 12mm
tower Cottage on 7 period 0.15s damping 8% limit 30mm
drum 4s
trench on 5

crank 90mm over 2min
rebuild
crank 35mm over 1min
