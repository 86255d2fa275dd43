PEN TRACES
The drum takes 1s a turn, and waits while nothing moves. ┬1 marks slip 1.
Each pen is scaled to its widest swing:
   block 1, 3.748 mm

┬1──────────────────────────────────────────────────────────────
          ⣀⡴⠒⠋⠓⠲⠤⣄⣀⡀
⠒⠦⣀     ⣠⠞⠁        ⠉⠓⠢⠤⣄⣠⠤⠴⠒⠋⠉⠉⠉⠙⠒⠲⠤⠤⠤⠤⠖⠒⠋⠉⠉⠉⠓⠒⠒⠦⠤⠤⠖⠒⠒⠒⠋⠙⠒⠒⠒⠒⠒⠒⠒ block 1
  ⠈⠙⠢⠤⠴⠚⠁

────────────────────────────────────────────────────────────────

⠒⠒⠒⠒⠒⠒⠒⠒⠒⠒⠒⠒⠒⠒⠒⠒⠒⠒⠒⠒⠒⠒⠒⠒⠒⠒                                       block 1


CATALOG OF SLIPS
Movements are in whole mm, and [3] is block 3.

Slip 1 at 00:00:50.001, crank 66.668 mm, from block 1, for 0.288 s
   [1]       40

Final offsets at 00:01:00.000, crank 80.000 mm
   [1]       40

LAYERS OF OFFSET
Each column is a block, and its height is its offset in mm.
Each layer is one slip, and has its number if there's room.

40.000 ┬░░ 1 ░░░
       │░░░░░░░░
       │░░░░░░░░
       │░░░░░░░░
32.000 ┬░░░░░░░░
       │░░░░░░░░
       │░░░░░░░░
       │░░░░░░░░
24.000 ┬░░░░░░░░
       │░░░░░░░░
       │░░░░░░░░
       │░░░░░░░░
16.000 ┬░░░░░░░░
       │░░░░░░░░
       │░░░░░░░░
       │░░░░░░░░
 8.000 ┬░░░░░░░░
       │░░░░░░░░
       │░░░░░░░░
       │░░░░░░░░
 0.000 └────────
 block     1

TRENCH WALL AT BLOCK 1
A forward slip drops the right side, and a new bed then buries the step.

""""""""""""""""""""""""""""""""""""""""""""
░░░░░░░░░░░░░░░░░░░░░░░░░░░░░░░░░░░░░░░░░░░░
#############╲░░░░░░░░░░░░░░░░░░░░░░░░░░░░░░
##############╲░░░░░░░░░░░░░░░░░░░░░░░░░░░░░
###############╲░░░░░░░░░░░░░░░░░░░░░░░░░░░░
################╲░░░░░░░░░░░░░░░░░░░░░░░░░░░
#################╲░░░░░░░░░░░░░░░░░░░░░░░░░░
##################╲░░░░░░░░░░░░░░░░░░░░░░░░░
###################╲░░░░░░░░░░░░░░░░░░░░░░░░
####################╲░░░░░░░░░░░░░░░░░░░░░░░
#####################╲░░░░░░░░░░░░░░░░░░░░░░
######################╲░░░░░░░░░░░░░░░░░░░░░
#######################╲░░░░░░░░░░░░░░░░░░░░
########################╲░░░░░░░░░░░░░░░░░░░
#########################╲░░░░░░░░░░░░░░░░░░
##########################╲░░░░░░░░░░░░░░░░░ 40.385 mm in slip 1
###########################╲################
############################╲###############

TRENCH LOG AT BLOCK 1
The crew can tell a bed of 1.000 mm, and sees an offset of 1.000 mm.

Event 1: 9.999 mm down, 00:00:09.999 ago, offset 40.385 mm, total 40.385 mm, slip 1

                                 What happened              The trench shows
Earthquakes                                  1                             1
Since the last                    00:00:09.999                  00:00:09.999
Mean interval                                -                             -
Shortest                                     -                             -
Longest                                      -                             -
Spread                                       -                             -
Slip rate, mm/y                   21226356.000                  21226356.000
