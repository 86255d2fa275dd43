TRENCH LOG AT BLOCK 4
The crew can tell a bed of 2.000 mm, and sees an offset of 20.000 mm.

Event 1: 1.031 mm down, 62d 16:46:24.000 ago, offset 22.020 mm, total 22.020 mm, slip 59
Event 2: 5.747 mm down, 349d 14:27:28.000 ago, offset 20.280 mm, total 42.300 mm, slip 53
Event 3: 10.330 mm down, 1y 263d 09:48:00.000 ago, offset 67.150 mm, total 109.450 mm, slips 36 to 47
Event 4: 14.000 mm down, 4y 61d 13:50:40.000 ago, offset 78.152 mm, total 187.602 mm, slips 19 to 32
Missed: 20.770 mm down, 7y 46d 18:54:08.000 ago, offset 17.690 mm, total 205.292 mm, slip 15
Event 5: 24.550 mm down, 7y 276d 18:40:32.000 ago, offset 20.125 mm, total 225.417 mm, slip 11

                                 What happened              The trench shows
Earthquakes                                 12                             5
Since the last                62d 16:46:24.000              62d 16:46:24.000
Mean interval                251d 17:37:38.909          1y 327d 06:28:32.000
Shortest                     159d 21:51:12.000             278d 19:20:32.000
Longest                      307d 07:16:16.000          3y 215d 04:49:52.000
Spread                                     17%                           72%
Slip rate, mm/y                         22.541                        20.772
