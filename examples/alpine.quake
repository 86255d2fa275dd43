# Fifteen years at the Alpine Fault's rate. The middle of the row is locked, and only goes in large
# slips, while its weak ends keep up with small ones.
blocks 32 mass 500g spring 40N/m link 150N/m grip 3N sliding 75%
block 11-22 grip 9N sliding 50%
block 14 grip 12N
block 27 grip 5N

pen on 16
tower Chimney on 16 period 0.5s limit 40mm
drum 8s
trench on 16

crank 405mm at 27mm/y
