LAYERS OF OFFSET
Each column is a block, and its height is its offset in mm.
Each layer is several slips, and has its first one's number if there's room.
   oooo slips 19 to 21
   ████ slips 16 to 18
   ==== slips 13 to 15
   ▒▒▒▒ slips 10 to 12
   ···· slips 7 to 9
   ▓▓▓▓ slips 4 to 6
   ░░░░ slips 1 to 3

       │oo 19 oo
       │oooooooo
       │oooooooo
32.000 ┬oooooooo
       │oooooooo
       │oooooooo
       │oooooooo
24.000 ┬oooooooo
       │oooooooo
       │oooooooo
       │oooooooo
16.000 ┬oooooooo
       │oooooooo
       │oooooooo
       │oooooooo
 8.000 ┬oooooooo
       │oooooooo
       │oooooooo
       │oooooooo
 0.000 └────────
 block     1

TRENCH WALL AT BLOCK 1
A forward slip drops the right side, and a new bed then buries the step.

""""""""""""""""""""""""""""""""""""""""""""
~~~~~~~~~~~~~~~~~~~~~~~~~~~~~~~~~~~~~~~~~~~~
ooooooooooooo╲~~~~~~~~~~~~~~~~~~~~~~~~~~~~~~
oooooooooooooo╲~~~~~~~~~~~~~~~~~~~~~~~~~~~~~ 123.191 mm in slips 19 to 21
ooooooooooooooo╲oooooooooooooooooooooooooooo -124.804 mm in slips 16 to 18
████████████████╲███████████████████████████ -83.204 mm in slips 14 to 15
█████████████████╲==========================
██████████████████╲========================= 40.614 mm in slips 11 to 13
===================╲▒▒▒▒▒▒▒▒▒▒▒▒▒▒▒▒▒▒▒▒▒▒▒▒ -41.604 mm in slips 8 to 10
▒▒▒▒▒▒▒▒▒▒▒▒▒▒▒▒▒▒▒▒╲······················· -82.712 mm in slips 6 to 7
▒▒▒▒▒▒▒▒▒▒▒▒▒▒▒▒▒▒▒▒▒╲▓▓▓▓▓▓▓▓▓▓▓▓▓▓▓▓▓▓▓▓▓▓
······················╲▓▓▓▓▓▓▓▓▓▓▓▓▓▓▓▓▓▓▓▓▓
·······················╲▓▓▓▓▓▓▓▓▓▓▓▓▓▓▓▓▓▓▓▓ 123.773 mm in slips 3 to 5
▓▓▓▓▓▓▓▓▓▓▓▓▓▓▓▓▓▓▓▓▓▓▓▓╲░░░░░░░░░░░░░░░░░░░
░░░░░░░░░░░░░░░░░░░░░░░░░╲░░░░░░░░░░░░░░░░░░
##########################╲░░░░░░░░░░░░░░░░░ 82.515 mm in slips 1 to 2
###########################╲################
############################╲###############
