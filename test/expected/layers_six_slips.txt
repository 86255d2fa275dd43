LAYERS OF OFFSET
Each column is a block, and its height is its offset in mm.
Each layer is one slip, and has its number if there's room.

       │== 5 ===██ 6 ███
48.000 ┬========████████        ▒▒ 4 ▒▒▒
       │========████████        ▒▒▒▒▒▒▒▒
       │========▒▒ 4 ▒▒▒        ▒▒▒▒▒▒▒▒
       │▒▒ 4 ▒▒▒▒▒▒▒▒▒▒▒        ▒▒▒▒▒▒▒▒
36.000 ┬▒▒▒▒▒▒▒▒▒▒▒▒▒▒▒▒▒▒ 4 ▒▒▒▒▒▒▒▒▒▒▒
       │▒▒▒▒▒▒▒▒▒▒▒▒▒▒▒▒▒▒▒▒▒▒▒▒▒▒▒▒▒▒▒▒
       │▒▒▒▒▒▒▒▒▒▒▒▒▒▒▒▒▒▒▒▒▒▒▒▒▒▒▒▒▒▒▒▒
       │▒▒▒▒▒▒▒▒▒▒▒▒▒▒▒▒▒▒▒▒▒▒▒▒·· 3 ···
24.000 ┬░░ 1 ░░░▓▓ 2 ▓▓▓▒▒▒▒▒▒▒▒········
       │░░░░░░░░▓▓▓▓▓▓▓▓▒▒▒▒▒▒▒▒········
       │░░░░░░░░▓▓▓▓▓▓▓▓▒▒▒▒▒▒▒▒········
       │░░░░░░░░░░ 1 ░░░░░ 1 ░░░░░ 1 ░░░
12.000 ┬░░░░░░░░░░░░░░░░░░░░░░░░░░░░░░░░
       │░░░░░░░░░░░░░░░░░░░░░░░░░░░░░░░░
       │░░░░░░░░░░░░░░░░░░░░░░░░░░░░░░░░
       │░░░░░░░░░░░░░░░░░░░░░░░░░░░░░░░░
 0.000 └────────────────────────────────
 block     1       2       3       4

TRENCH WALL AT BLOCK 1
A forward slip drops the right side, and a new bed then buries the step.

""""""""""""""""""""""""""""""""""""""""""""
············································
▓▓▓▓▓▓▓▓▓▓▓▓▓╲······························
░░░░░░░░░░░░░░╲·····························
###############╲····························
################╲··························· 13.848 mm in slip 5
#################╲▓▓▓▓▓▓▓▓▓▓▓▓▓▓▓▓▓▓▓▓▓▓▓▓▓▓
##################╲▓▓▓▓▓▓▓▓▓▓▓▓▓▓▓▓▓▓▓▓▓▓▓▓▓
###################╲▓▓▓▓▓▓▓▓▓▓▓▓▓▓▓▓▓▓▓▓▓▓▓▓
####################╲▓▓▓▓▓▓▓▓▓▓▓▓▓▓▓▓▓▓▓▓▓▓▓
#####################╲▓▓▓▓▓▓▓▓▓▓▓▓▓▓▓▓▓▓▓▓▓▓ 13.999 mm in slip 4
######################╲░░░░░░░░░░░░░░░░░░░░░
#######################╲░░░░░░░░░░░░░░░░░░░░
########################╲░░░░░░░░░░░░░░░░░░░
#########################╲░░░░░░░░░░░░░░░░░░
##########################╲░░░░░░░░░░░░░░░░░
###########################╲░░░░░░░░░░░░░░░░
############################╲░░░░░░░░░░░░░░░ 24.035 mm in slip 1
#############################╲##############
##############################╲#############
