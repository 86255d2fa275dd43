LAYERS OF OFFSET
Each column is a block, and its height is its offset in mm.
Each layer is one slip, and has its number if there's room.

 0.000 ┬~~ 8 ~~~
       │~~~~~~~~
       │~~~~~~~~
       │~~~~~~~~
-0.120 ┬~~~~~~~~
       │~~~~~~~~
       │~~~~~~~~
       │~~~~~~~~
-0.240 ┬~~~~~~~~
       │~~~~~~~~
       │~~~~~~~~
       │~~~~~~~~
-0.360 ┬~~~~~~~~
       │~~~~~~~~
       │~~~~~~~~
       │~~~~~~~~
-0.480 ┬~~~~~~~~
       │~~~~~~~~
       │~~~~~~~~
       │~~~~~~~~
-0.600 ┬~~~~~~~~
       │
       │
       │
-0.720 └────────
 block     1

TRENCH WALL AT BLOCK 1
A forward slip drops the right side, and a new bed then buries the step.

""""""""""""""""""""""""""""""""""""""""""""
~~~~~~~~~~~~~~~~~~~~~~~~~~~~~~~~~~~~~~~~~~~~ -40.528 mm in slip 8
~~~~~~~~~~~~~╲oooooooooooooooooooooooooooooo
~~~~~~~~~~~~~~╲ooooooooooooooooooooooooooooo
ooooooooooooooo╲oooooooooooooooooooooooooooo 40.722 mm in slip 7
████████████████╲███████████████████████████
=================╲██████████████████████████
==================╲█████████████████████████ 40.723 mm in slip 6
===================╲======================== -40.868 mm in slip 5
▒▒▒▒▒▒▒▒▒▒▒▒▒▒▒▒▒▒▒▒╲▒▒▒▒▒▒▒▒▒▒▒▒▒▒▒▒▒▒▒▒▒▒▒ -40.870 mm in slip 4
▒▒▒▒▒▒▒▒▒▒▒▒▒▒▒▒▒▒▒▒▒╲······················ -40.868 mm in slip 3
▒▒▒▒▒▒▒▒▒▒▒▒▒▒▒▒▒▒▒▒▒▒╲▓▓▓▓▓▓▓▓▓▓▓▓▓▓▓▓▓▓▓▓▓
·······················╲▓▓▓▓▓▓▓▓▓▓▓▓▓▓▓▓▓▓▓▓
························╲▓▓▓▓▓▓▓▓▓▓▓▓▓▓▓▓▓▓▓ 40.527 mm in slip 2
·························╲░░░░░░░░░░░░░░░░░░
▓▓▓▓▓▓▓▓▓▓▓▓▓▓▓▓▓▓▓▓▓▓▓▓▓▓╲░░░░░░░░░░░░░░░░░
░░░░░░░░░░░░░░░░░░░░░░░░░░░╲░░░░░░░░░░░░░░░░ 40.528 mm in slip 1
############################╲###############
#############################╲##############
