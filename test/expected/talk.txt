PEN TRACES
The drum takes 4s a turn, and waits while nothing moves. ┬1 marks slip 1.
Each pen is scaled to its widest swing:
   block 4, 7.458 mm
   Chimney, 12.011 mm
   Cottage, 2.798 mm

┬1─┬2┬3────────────────┬4─┬5─┬6────────────────┬7┬8─┬9─┬10┬11───
                                                            ⣠⢦
⠒⠒⠒⠒⠒⠒⠒⠒⠒⠒⠒⠒⠒⠒⠒⠒⠒⠒⠒⠒⠒⠒⠒⠒⠒⠒⠒⠒⠒⠒⠒⠒⠒⠒⠒⠒⠒⠒⠒⠒⠒⠒⠒⠒⠒⠒⠒⠒⠒⠒⠒⠒⠒⠒⠒⠒⠒⠒⢢⣠⠇⠈⣇⡼ block 4
                                                              ⠈⠁
                                                             ⢀⡞
⠒⠒⠒⠒⠒⠒⠒⠒⠒⠒⠒⠒⠒⠒⠒⠒⠒⠒⠒⠒⠒⠒⠒⠒⠒⠒⠒⠒⠒⠒⠒⠒⠒⠒⠒⠒⠒⠒⠒⠒⠒⠒⠒⠒⠒⠒⠒⠒⠒⠒⠒⠒⠒⠒⠒⠒⠒⠒⠒⢆ ⡸   Chimney
                                                           ⠈⠓⠃
         ⡖⡆⢀⣄ ⢀                  ⡜⡇ ⣤ ⢀⡀
⠒⠒⠒⠒⠒⠒⠒⢲⣰⠃⢣⡼⠸⣴⠋⠧⠞⠳⠴⠛⠒⠒⠒⠒⠒⠒⠒⠒⠒⠒⠒⢲⣠⠃⢹⢸⠘⣦⠏⠳⠞⠙⠶⠛⠲⠒⠒⠒⠒⠒⠒⠒⠒⠒⠒⠒⠒⠒⠒⠒⠒⠒⠒⠒ Cottage
        ⠉ ⠈⠁                    ⠉ ⠈⠋

────────────────────────┬12┬13─┬14────────────┬15───────────────
⣀                                                    ⡼⢧ ⢠⢤  ⣀
⠉⢧⡴⠋⠳⠴⠋⠓⠶⠚⠓⠒⠒⠒⠒⠒⠒⠒⠒⠒⠒⠒⠒⠒⠒⠒⠒⠒⠒⠒⠒⠒⠒⠒⠒⠒⠒⠒⠒⠒⠒⠒⠒⠒⠒⠒⠒⠒⠒⠒⠒⢦⣠⠇⠸⡀⡏⠘⣆⡼⠉⢧⡴⠉ block 4
                                                    ⠉  ⠛⠁ ⠈

                                                                 Chimney

                                 ⡴⡄⢀⡀           ⢰⣆ ⣀
⠒⠒⠒⠒⠒⠒⠒⠒⠒⠒⠒⠒⠒⠒⠒⠒⠒⠒⠒⠒⠒⠒⠒⠒⠒⠒⠒⠒⠒⠒⠒⢲⣸⠁⢧⡞⠹⣴⠋⠦⠞⠳⠖⠒⠒⠒⠲⣄⡇⠸⣰⠋⢧⠞⠳⠴⠛⠶⠒⠒⠒⠒⠒⠒ Cottage
                                  ⠈⠁              ⠁

───────────────────┬16───┬17────────────┬─┬19───────────────────
                                            ⢀⡤⡀ ⣀⡀
⠳⠴⠋⠓⠶⠚⠓⠒⠒⠒⠒⠒⠒⠒⠒⠒⠒⠒⠒⠒⠒⠒⠒⠒⠒⠒⠒⠒⠒⠒⠒⠒⠒⠒⠒⠒⠒⠒⠒⠒⠒⠒⠒⣆⡼ ⢳⣰⠃⠳⣤⠏⠙⠦⠞⠙⠦⠖⠛⠒⠒⠒⠒⠒ block 4

                                              ⢠⠇
                         ⠒⠒⠒⠒⠒⠒⠒⠒⠒⠒⠒⠒⠒⠒⠒⠒⠒⠒⠲⣄ ⡎                  Chimney
                                            ⠘⠚⠁
                            ⣠⣄
⠒⠒⠒⠒⠒⠒⠒⠒⠒⠒⠒⠒⠒⠒⠒⠒⠒⠒⠒⠒⠒⠒⠒⠒⠒⠒⢲⣠⠇⠘⠦⠖⠚⠙⠶⠛⠒⠒⠒⠒⠒⠒⠒⠒⠒⠒⠒⠒⠒⠒⠒⠒⠒⠒⠒⠒⠒⠒⠒⠒⠒⠒⠒⠒ Cottage
                           ⠉

────────┬20────────────┬21┬22┬23────────────────────────────────
                                  ⡞⣇ ⢠⣄ ⢀⣀
⠒⠒⠒⠒⠒⠒⠒⠒⠒⠒⠒⠒⠒⠒⠒⠒⠒⠒⠒⠒⠒⠒⠒⠒⠒⠒⠒⠒⠒⠒⠒⠒⢦⢰⠃⢸⣀⡏⠘⣆⡞⠈⢧⡼⠉⠳⠴⠋⠳⠴⠚⠓⠒⠒⠒⠒⠒⠒⠒⠒⠒⠒⠒⠒ block 4
                                ⠈⠁  ⠛  ⠈

                                                                 Chimney

          ⡴⡄⢀⣀
⠒⠒⠒⠒⠒⠒⠒⠒⢲⣰⠃⢳⡼⠸⣴⠋⠧⠞⠓⠴⠒⠒⠒⠒⠒⠒⠒⠒⠒⠒⠒⠒⠒⠒⠒⠒⠒⠒⠒⠒⠒⠒⠒⠒⠒⠒⠒⠒⠒⠒⠒⠒⠒⠒⠒⠒⠒⠒⠒⠒⠒⠒⠒⠒ Cottage
           ⠈⠁

┬24───────────┬25┬26─────┬27────────────────────────────────────

⠒⠒⠒⠒⠒⠒⠒⠒⠒⠒⠒⠒⠒⠒⠒⠒⠒⠒⠒⠒⠒⠒⠒⠒⠒⠒⠒⠒⠒⠒⠒⠒⠒⠒⠒⠂                             block 4


                                                                 Chimney

  ⣤⡀⢀⡀              ⢰⢦ ⣠⡀⢀⡀
⢦⣸⠁⢧⡞⠹⠴⠛⠦⠞⠳⠖⠒⠒⠒⠒⠒⠒⠲⣄⡏⠸⣤⠇⢧⡞⠹⠴⠛⠶⠚⠓⠒⠒⠒⠂                             Cottage
                   ⠉  ⠉

CATALOG OF SLIPS
Movements are in mm, and [3] is block 3.

Slip 1 at 00:00:48.890, crank 36.667 mm, from block 1, for 0.196 s
   [1]   10.222
Slip 2 at 00:00:50.767, crank 38.075 mm, from block 2, for 0.158 s
   [2]    9.036
Slip 3 at 00:00:57.779, crank 43.334 mm, from block 6, for 0.263 s
   [5]   10.669   [6]    8.152   [7]   10.669
Slip 4 at 00:01:00.818, crank 45.613 mm, from block 6, for 0.158 s
   [6]    7.836
Slip 5 at 00:01:04.364, crank 48.273 mm, from block 1, for 0.196 s
   [1]   10.221
Slip 6 at 00:01:12.294, crank 54.220 mm, from block 8, for 0.279 s
   [7]   14.294   [8]   19.375
Slip 7 at 00:01:13.410, crank 55.057 mm, from block 6, for 0.158 s
   [6]    7.836
Slip 8 at 00:01:15.027, crank 56.270 mm, from block 2, for 0.158 s
   [2]    9.035
Slip 9 at 00:01:17.026, crank 57.769 mm, from block 5, for 0.158 s
   [5]    9.036
Slip 10 at 00:01:19.838, crank 59.878 mm, from block 1, for 0.196 s
   [1]   10.222
Slip 11 at 00:01:20.460, crank 60.345 mm, from block 4, for 0.301 s
   [2]   16.820   [3]   24.420   [4]   20.170
   Chimney fell, 0.283 s after the slip began
Slip 12 at 00:01:23.203, crank 62.402 mm, from block 1, for 0.196 s
   [1]   10.222
Slip 13 at 00:01:25.811, crank 64.358 mm, from block 5, for 0.252 s
   [5]    9.288   [6]   10.388
Slip 14 at 00:01:34.256, crank 70.692 mm, from block 7, for 0.312 s
   [7]    9.085   [8]   20.207
Slip 15 at 00:01:43.202, crank 77.401 mm, from block 7, for 0.440 s
   [4]   17.584   [5]   13.001   [6]   10.925   [7]    9.272
Slip 16 at 00:01:46.642, crank 79.981 mm, from block 3, for 0.367 s
   [1]   20.550   [2]   14.567   [3]   15.354
Slip 17 at 00:02:05.613, crank 93.274 mm, from block 5, for 0.503 s
   [5]   11.864   [6]   17.033   [7]   21.579   [8]   28.459
Slip 18 at 00:02:11.625, crank 96.781 mm, from block 2, for 0.158 s
   [2]    9.028
Slip 19 at 00:02:17.046, crank 99.943 mm, from block 4, for 0.479 s
   [1]   19.078   [2]   11.459   [3]   23.140   [4]   21.692   [5]   14.376
   [6]   10.569
   Chimney fell, 0.296 s after the slip began
Slip 20 at 00:02:20.721, crank 102.087 mm, from block 7, for 0.158 s
   [7]    9.028
Slip 21 at 00:02:44.258, crank 115.817 mm, from block 2, for 0.158 s
   [2]    9.028
Slip 22 at 00:02:49.682, crank 118.981 mm, from block 1, for 0.196 s
   [1]   10.206
Slip 23 at 00:02:51.331, crank 119.943 mm, from block 6, for 0.506 s
   [2]   15.254   [3]   21.506   [4]   19.540   [5]   13.272   [6]    9.018
Slip 24 at 00:02:54.275, crank 121.660 mm, from block 7, for 0.288 s
   [7]    9.516   [8]   22.793
Slip 25 at 00:02:57.083, crank 123.298 mm, from block 1, for 0.196 s
   [1]   10.207
Slip 26 at 00:02:57.287, crank 123.417 mm, from block 6, for 0.235 s
   [6]    8.963   [7]   12.493
Slip 27 at 00:02:57.767, crank 123.697 mm, from block 5, for 0.158 s
   [5]    9.028

Final offsets at 00:03:00.000, crank 125.000 mm
   [1]  100.928   [2]   94.227   [3]   84.420   [4]   78.986   [5]   90.534
   [6]   90.720   [7]   95.936   [8]   90.834

Chimney, on block 3, is down. Its widest sway was 12.011 mm, and its limit is 12.000 mm.
Cottage, on block 7, is standing. Its widest sway was 2.798 mm, and its limit is 30.000 mm.

LAYERS OF OFFSET
Each column is a block, and its height is its offset in mm.
Each layer is one slip, and has its number if there's room.

100.000 ┬░░ 25 ░░
        │░░░░░░░░oo 23 oo                                ▓▓ 26 ▓▓
        │██ 22 ██oooooooo                ·· 27 ··▓▓ 26 ▓▓▓▓▓▓▓▓▓▓~~ 24 ~~
        │████████oooooooooo 23 oo        ········▓▓▓▓▓▓▓▓~~ 24 ~~~~~~~~~~
 80.000 ┬░░ 19 ░░== 21 ==oooooooooo 23 oooo 23 oooo 23 oo~~~~~~~~~~~~~~~~
        │░░░░░░░░========oooooooooooooooooooooooo░░ 19 ░░▒▒ 20 ▒▒~~~~~~~~
        │░░░░░░░░░░ 19 ░░oooooooooooooooo░░ 19 ░░░░░░░░░░▒▒▒▒▒▒▒▒▓▓ 17 ▓▓
        │░░░░░░░░░░░░░░░░░░ 19 ░░oooooooo░░░░░░░░░░░░░░░░▓▓ 17 ▓▓▓▓▓▓▓▓▓▓
 60.000 ┬▓▓ 16 ▓▓·· 18 ··░░░░░░░░░░ 19 ░░░░░░░░░░▓▓ 17 ▓▓▓▓▓▓▓▓▓▓▓▓▓▓▓▓▓▓
        │▓▓▓▓▓▓▓▓········░░░░░░░░░░░░░░░░▓▓ 17 ▓▓▓▓▓▓▓▓▓▓▓▓▓▓▓▓▓▓▓▓▓▓▓▓▓▓
        │▓▓▓▓▓▓▓▓▓▓ 16 ▓▓░░░░░░░░░░░░░░░░▓▓▓▓▓▓▓▓▓▓▓▓▓▓▓▓▓▓▓▓▓▓▓▓▓▓▓▓▓▓▓▓
        │▓▓▓▓▓▓▓▓▓▓▓▓▓▓▓▓░░░░░░░░░░░░░░░░▓▓▓▓▓▓▓▓~~ 15 ~~~~ 15 ~~▓▓▓▓▓▓▓▓
 40.000 ┬▒▒ 12 ▒▒▓▓▓▓▓▓▓▓▓▓ 16 ▓▓~~ 15 ~~~~ 15 ~~~~~~~~~~~~~~~~~~oo 14 oo
        │▒▒▒▒▒▒▒▒░░ 11 ░░▓▓▓▓▓▓▓▓~~~~~~~~~~~~~~~~== 13 ==oo 14 oooooooooo
        │▓▓ 10 ▓▓░░░░░░░░▓▓▓▓▓▓▓▓~~~~~~~~== 13 ==========oooooooooooooooo
        │▓▓▓▓▓▓▓▓░░░░░░░░░░ 11 ░░~~~~~~~~========oo 7 ooo██ 6 ███oooooooo
 20.000 ┬== 5 ===~~ 8 ~~~░░░░░░░░░░ 11 ░░▓▓ 9 ▓▓▓oooooooo██████████ 6 ███
        │========~~~~~~~~░░░░░░░░░░░░░░░░▓▓▓▓▓▓▓▓▒▒ 4 ▒▒▒████████████████
        │░░ 1 ░░░▓▓ 2 ▓▓▓░░░░░░░░░░░░░░░░·· 3 ····· 3 ····· 3 ···████████
        │░░░░░░░░▓▓▓▓▓▓▓▓░░░░░░░░░░░░░░░░························████████
  0.000 └────────────────────────────────────────────────────────────────
  block     1       2       3       4       5       6       7       8

TRENCH WALL AT BLOCK 5
A forward slip drops the right side, and a new bed then buries the step.

""""""""""""""""""""""""""""""""""""""""""""
~~~~~~~~~~~~~~~~~~~~~~~~~~~~~~~~~~~~~~~~~~~~
ooooooooooooo╲~~~~~~~~~~~~~~~~~~~~~~~~~~~~~~ 9.028 mm in slip 27
██████████████╲ooooooooooooooooooooooooooooo
===============╲oooooooooooooooooooooooooooo
▒▒▒▒▒▒▒▒▒▒▒▒▒▒▒▒╲ooooooooooooooooooooooooooo 13.272 mm in slip 23
·················╲██████████████████████████
▓▓▓▓▓▓▓▓▓▓▓▓▓▓▓▓▓▓╲█████████████████████████
░░░░░░░░░░░░░░░░░░░╲████████████████████████
####################╲███████████████████████ 14.376 mm in slip 19
#####################╲======================
######################╲=====================
#######################╲==================== 11.864 mm in slip 17
########################╲▒▒▒▒▒▒▒▒▒▒▒▒▒▒▒▒▒▒▒
#########################╲▒▒▒▒▒▒▒▒▒▒▒▒▒▒▒▒▒▒
##########################╲▒▒▒▒▒▒▒▒▒▒▒▒▒▒▒▒▒ 13.001 mm in slip 15
###########################╲················
############################╲··············· 9.288 mm in slip 13
#############################╲▓▓▓▓▓▓▓▓▓▓▓▓▓▓
##############################╲▓▓▓▓▓▓▓▓▓▓▓▓▓ 9.036 mm in slip 9
###############################╲░░░░░░░░░░░░
################################╲░░░░░░░░░░░
#################################╲░░░░░░░░░░ 10.669 mm in slip 3
##################################╲#########
###################################╲########
