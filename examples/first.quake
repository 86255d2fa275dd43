# Three blocks. The middle one is rougher, and has a tower on it.
blocks 3 link 40N/m
block 2 grip 6N
tower Chimney on 2 limit 15mm
crank 90mm over 1min
