LAYERS OF OFFSET
Each column is a block, and its height is its offset in mm.
Each layer is one slip, and has its number if there's room.

   0.000 ┬░░ 1 ░░░
         │░░░░░░░░
         │░░░░░░░░
         │░░░░░░░░
 -32.000 ┬░░░░░░░░
         │▓▓ 2 ▓▓▓
         │▓▓▓▓▓▓▓▓
         │▓▓▓▓▓▓▓▓
 -64.000 ┬▓▓▓▓▓▓▓▓
         │▓▓▓▓▓▓▓▓
         │·· 3 ···
         │········
 -96.000 ┬········
         │········
         │········
         │▒▒ 4 ▒▒▒
-128.000 ┬▒▒▒▒▒▒▒▒
         │▒▒▒▒▒▒▒▒
         │▒▒▒▒▒▒▒▒
         │▒▒▒▒▒▒▒▒
-160.000 ┬
         │
         │
         │
-192.000 └────────
   block     1

TRENCH WALL AT BLOCK 1
A forward slip drops the right side, and a new bed then buries the step.

""""""""""""""""""""""""""""""""""""""""""""
▒▒▒▒▒▒▒▒▒▒▒▒▒▒▒▒▒▒▒▒▒▒▒▒▒▒▒▒▒▒▒▒▒▒▒▒▒▒▒▒▒▒▒▒ -40.001 mm in slip 4
▒▒▒▒▒▒▒▒▒▒▒▒▒╲······························ -40.001 mm in slip 3
▒▒▒▒▒▒▒▒▒▒▒▒▒▒╲▓▓▓▓▓▓▓▓▓▓▓▓▓▓▓▓▓▓▓▓▓▓▓▓▓▓▓▓▓ -40.001 mm in slip 2
▒▒▒▒▒▒▒▒▒▒▒▒▒▒▒╲░░░░░░░░░░░░░░░░░░░░░░░░░░░░ -40.001 mm in slip 1
▒▒▒▒▒▒▒▒▒▒▒▒▒▒▒▒╲###########################
·················╲##########################
··················╲#########################
···················╲########################
····················╲#######################
▓▓▓▓▓▓▓▓▓▓▓▓▓▓▓▓▓▓▓▓▓╲######################
▓▓▓▓▓▓▓▓▓▓▓▓▓▓▓▓▓▓▓▓▓▓╲#####################
▓▓▓▓▓▓▓▓▓▓▓▓▓▓▓▓▓▓▓▓▓▓▓╲####################
▓▓▓▓▓▓▓▓▓▓▓▓▓▓▓▓▓▓▓▓▓▓▓▓╲###################
▓▓▓▓▓▓▓▓▓▓▓▓▓▓▓▓▓▓▓▓▓▓▓▓▓╲##################
░░░░░░░░░░░░░░░░░░░░░░░░░░╲#################
░░░░░░░░░░░░░░░░░░░░░░░░░░░╲################
░░░░░░░░░░░░░░░░░░░░░░░░░░░░╲###############
░░░░░░░░░░░░░░░░░░░░░░░░░░░░░╲##############
##############################╲#############
###############################╲############
