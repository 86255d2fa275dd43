# Earthquake Crank Machine

This program simulates a table-top exhibit, for community talks on how a fault makes earthquakes. A
crank slowly drags a row of blocks that are linked by springs. Friction holds each block until the
pull is too much, and then it slips suddenly, and may take its neighbours with it. Each slip shakes
toy towers, and moves the pens on a paper drum.

You describe the exhibit and the cranking in a short script, and the program prints what happened. It
works each slip out a millisecond at a time, in whole numbers, and skips the quiet between slips in
one calculation. So the crank can turn at a hand's pace, or at the Alpine Fault's 27 mm a year.

## A first run

This script is [examples/first.quake](examples/first.quake):

    # Three blocks. The middle one is rougher, and has a tower on it.
    blocks 3 link 40N/m
    block 2 grip 6N
    tower Chimney on 2 limit 15mm
    crank 90mm over 1min

Build the program, and then give it the script. Your terminal's font needs Braille characters.

    stet build
    tmp/main examples/first.quake

It prints this record:

    PEN TRACES
    The drum takes 6s a turn, and waits while nothing moves. ┬1 marks slip 1.
    Each pen is scaled to its widest swing:
       block 2, 8.137 mm
       Chimney, 15.038 mm

    ┬1┬2────────────────────┬3──────────────────────────────────────
       ⢀⣿ ⣤ ⣀
    ⠒⠒⢲⣸⠘⣦⠏⣧⠏⢧⠏⠳⠞⠳⠞⠓⠒⠒⠒⠒⠒⠒⠒⠒⠒⠒⠒                                      block 2
       ⠁ ⠛ ⠈
        ⢰⠃
    ⠒⠒⢲⡀⡏                                                            Chimney
       ⠙⠁

    CATALOG OF SLIPS
    Movements are in mm, and [3] is block 3.

    Slip 1 at 00:00:44.445, crank 66.667 mm, from block 1, for 0.223 s
       [1]   24.201   [3]   24.201
    Slip 2 at 00:00:45.156, crank 67.734 mm, from block 2, for 0.189 s
       [2]   25.836
       Chimney fell, 0.267 s after the slip began
    Slip 3 at 00:00:59.852, crank 89.778 mm, from block 1, for 0.223 s
       [1]   24.189   [3]   24.189

    Final offsets at 00:01:00.075, crank 90.000 mm
       [1]   48.390   [2]   25.836   [3]   48.390

    Chimney, on block 2, is down. Its widest sway was 15.038 mm, and its limit is 15.000 mm.

    LAYERS OF OFFSET
    Each column is a block, and its height is its offset in mm.
    Each layer is one slip, and has its number if there's room.

    48.000 ┬·· 3 ···        ·· 3 ···
           │········        ········
           │········        ········
           │········        ········
    36.000 ┬········        ········
           │········        ········
           │········        ········
           │········▓▓ 2 ▓▓▓········
    24.000 ┬░░ 1 ░░░▓▓▓▓▓▓▓▓░░ 1 ░░░
           │░░░░░░░░▓▓▓▓▓▓▓▓░░░░░░░░
           │░░░░░░░░▓▓▓▓▓▓▓▓░░░░░░░░
           │░░░░░░░░▓▓▓▓▓▓▓▓░░░░░░░░
    12.000 ┬░░░░░░░░▓▓▓▓▓▓▓▓░░░░░░░░
           │░░░░░░░░▓▓▓▓▓▓▓▓░░░░░░░░
           │░░░░░░░░▓▓▓▓▓▓▓▓░░░░░░░░
           │░░░░░░░░▓▓▓▓▓▓▓▓░░░░░░░░
     0.000 └────────────────────────
     block     1       2       3

The record has three parts, and a fourth if the script has a `sediment` line.

- The **traces** are the drum's paper. The start of each slip is marked along the top, and numbered
  where there's room.
- The **catalog** lists every slip, how far it moved each block, and any tower that it felled. It ends
  with each block's offset, which is how far the block is from where it began.
- The **layers** stack each block's slips up to its final offset. This part also draws the wall of any
  trench that the script digs.
- The **log** is what a crew would find in each trench, beside what happened. See
  [Trench logs](#trench-logs).

To print just one of the four, add an option such as `--only catalog`. For a handout, add `--whole-mm`,
which shows the catalog's movements and final offsets in whole millimetres. If you name no script, the
program reads one from standard input.

The program exits with 1 for a mistake in the script or a run that was stopped, 2 for a wrong option or
a file that can't be read, and 3 if output was lost, whether that's the record or the help.

There are three longer examples. [talk.quake](examples/talk.quake) is a whole demonstration, whose
record is [test/expected/talk.txt](test/expected/talk.txt). [alpine.quake](examples/alpine.quake) runs
for fifteen years, and [trench.quake](examples/trench.quake) has a trench to log.

## What you can rely on

Three things are proved for any run that ends without a crash. A stuck block moves only when its load
exceeds its grip. Skipping quiet time never misses or shifts a slip. Each block's final offset is the
exact sum of its movements in the catalog.

Reading the script, the physics of sliding and swaying, and printing the record are only tested.
[What's proved](#whats-proved) and [What's only tested](#whats-only-tested) have the full lists, and
[Fine print](#fine-print) has the limits on rounding, textures, tiny sways and speed.

## Scripts

A script sets the exhibit up, beginning with `blocks`, and then works the crank. `#` starts a comment.

| Line | What it does |
|-|-|
| `blocks 8 grip 3N` | Makes the row, with any block settings |
| `block 3-4 grip 5N link 40N/m` | Changes one block, or a run of them |
| `tower Chimney on 3 period 0.4s` | Stands a tower on a block, with its own pen and any tower settings |
| `pen on 4` | Puts a seismograph on a block. If there's none, the middle block gets one |
| `drum 4s` | Sets the time for a turn of the drum, from 1s to 1h. It's 6s otherwise |
| `trench on 5 bed 2mm` | Digs a trench at a block when the run is over, with any trench settings |
| `crank 90mm over 2min` | Turns the crank steadily. A negative distance turns it back |
| `crank 1m at 27mm/y` | The same, at a given speed |
| `wait 10s` | Holds the crank still |
| `rebuild` | Stands the fallen towers up again |
| `sediment 2mm/y` | Raises the ground steadily, until the next such line or the script's end. It may be zero, as it is at first |
| `erode 30mm` | Lowers the ground at once, by 1um to 1000km, but never below 0 |

Any line from `crank` down ends the setting up, and only `crank` and `wait` take time.

| Setting | Default | Range | Meaning |
|-|-|-|-|
| `mass` | 500g | 100g to 10kg | The block's mass |
| `spring` | 60N/m | 0N/m to 10000N/m | Its spring to the crank's bar. With none, only its neighbours drag it |
| `link` | 120N/m | 0N/m to 10000N/m | Its spring to the next block |
| `grip` | 4N | 0.5N to 1000N | The most load that it holds without slipping |
| `sliding` | 70% | 10% to 99% | Its friction while it slides, as a share of its grip |
| `period` | 0.4s | 50ms to 5s | The time that a tower takes to sway back and forth |
| `damping` | 10% | 1% to 100% | How quickly its swaying dies away |
| `limit` | 30mm | 0.2mm to 1m | It falls if it sways further than this |
| `bed` | 1mm | 0mm to 1km | The thinnest bed that a trench's crew can tell |
| `sees` | 1mm | 0mm to 1km | The smallest offset that they notice |

The units are `um mm cm m km`, `ms s min h d y`, `g kg`, `mN N`, `N/m` and `%`. A row can have a
million blocks, the track runs 1000 km each way, and a script can last 100 million years.

## Trench logs

A trench doesn't show all that happened. In [examples/trench.quake](examples/trench.quake), a drought
and a flood merge some slips, and one is too small to see:

    TRENCH LOG AT BLOCK 4
    The crew can tell a bed of 2.000 mm, and sees an offset of 20.000 mm.

    Event 1: 1.031 mm down, 62d 16:46:24.000 ago, offset 22.020 mm, total 22.020 mm, slip 59
    Event 2: 5.747 mm down, 349d 14:27:28.000 ago, offset 20.280 mm, total 42.300 mm, slip 53
    Event 3: 10.330 mm down, 1y 263d 09:48:00.000 ago, offset 67.150 mm, total 109.450 mm, slips 36 to 47
    Event 4: 14.000 mm down, 4y 61d 13:50:40.000 ago, offset 78.152 mm, total 187.602 mm, slips 19 to 32
    Missed: 20.770 mm down, 7y 46d 18:54:08.000 ago, offset 17.690 mm, total 205.292 mm, slip 15
    Event 5: 24.550 mm down, 7y 276d 18:40:32.000 ago, offset 20.125 mm, total 225.417 mm, slip 11

                                     What happened              The trench shows
    Earthquakes                                 12                             5
    Since the last                62d 16:46:24.000              62d 16:46:24.000
    Mean interval                251d 17:37:38.909          1y 327d 06:28:32.000
    Shortest                     159d 21:51:12.000             278d 19:20:32.000
    Longest                      307d 07:16:16.000          3y 215d 04:49:52.000
    Spread                                     17%                           72%
    Slip rate, mm/y                         22.541                        20.772

**The ground** starts at height 0, and is the same at every trench. Its height is kept exactly. A
`crank` or a `wait` that would take it past 1000 km is refused on its line.

**A trench's slips** are those in which the catalog lists its block, with the catalog's times and
numbers. So "slips 36 to 47" may span some that left its block alone. A slip's level is the lowest
that the ground stands from then on, rounded down to a micrometre. A slip joins the group of the one
before if its level is less than `bed` above that slip's. A group's offset is the sum of its
movements. It's an event if that's at least `sees`, in either direction, and is otherwise missed.

**Each group has a line,** youngest first, with the depth and age of its last slip. Depth is measured
from the final height, which is rounded down as a level is. Every age counts back from the script's
end, even if shaking outlasts it. The total adds this offset to all those above, missed ones too, so
the last total is the block's final offset.

**The table** has one column for the trench's slips, and one for its events alone. A figure with too
little to go on is `-`.

| Figure | What it is | It needs |
|-|-|-|
| Earthquakes | Their count | |
| Since the last | The youngest one's age | One |
| Mean interval, shortest, longest | The time between neighbours. The mean is rounded down to a millisecond | Two |
| Spread | The intervals' sample standard deviation over their exact mean, rounded down to a whole percent | Three |
| Slip rate | Their summed offset over the script's whole time, in mm a year, rounded toward zero | A `crank` or a `wait` |

Each trench gets its own log, in the script's order. With none, the part says `No trench was dug.`

## Stopped runs

A run that can't go on prints no record. It gives one of these messages on standard error:

    quake: line 4: the catalog is full at 1000000 slips, with the crank at 32000.051 mm
    quake: line 2: a block slid too fast for the machine to follow
    quake: line 2: a block ran off the end of the track, which runs 1000km each way

A run may have 1,000,000 slips, over the whole script and under any `--only`. It stops in the
millisecond in which one more would begin. Too fast means a momentum past 10,000 N s. The line is that
of the last `crank` to have begun by that millisecond, and never any other kind of line.

## What's proved

These hold for any exhibit whose run ends without a panic. "Stepping" means visiting every block in
every millisecond, and skipping nothing. [src/row_stepping.stet](src/row_stepping.stet) and
[src/stepping.stet](src/stepping.stet) define it, and the claims on `run` in
[src/machine.stet](src/machine.stet) compare the program with it. A "stroke" is the movement that one
`crank` line makes.

- **Grips.** A stuck block stays exactly as it is unless its load exceeds its grip, and then it breaks
  loose in that same millisecond. That includes any blocks that the program passes over to save time.
- **Skipping.** The final offsets, the towers, their falls and the ink on the drum are just what
  stepping gives.
- **Stopping.** A run is stopped if stepping would fling a block (too fast, or off the track) or begin
  one slip more than the catalog holds, and only then. It stops in the first such millisecond, gives a
  reason that's true then, and blames the last stroke to have begun. A full catalog gives the crank's
  position in that millisecond. A block is called too fast exactly when its momentum passes 10,000 N s.
- **The catalog** has one entry for each slip that stepping gives, in order, and no others. Each has
  that slip's first millisecond, crank position, first block, length and movements. A new entry leaves
  the earlier ones as they were.
- **Offsets.** Each block's final offset is the exact sum of its movements in the catalog.
- **Whole millimetres.** An offset is rounded to the nearest, and a half to the higher number. A
  slip's rounded movements list the same blocks, and each is less than 1 mm from the true one. A
  block's rounded movements add up to its rounded offset.
- **The crank** moves steadily through each stroke, and ends it at the right place and time, however
  much of it was skipped.
- **Towers.** Each tower and seismograph is shaken by its own block and no other. One that's at rest
  stays so while that block is stuck. A tower falls in the millisecond in which it sways past its
  limit. Each fall is recorded, and blamed on the last slip in which that tower's own block slid. If
  nothing slips, no pen draws.
- **The end.** The run ends in the first millisecond, from the script's end on, in which everything
  is at rest. No slip would have come after that.
- **Scripts.** One that's accepted has every tower, pen and trench on a block of the row.
- **A trench's wall.** Given each bed's movement, the step at the foot of every bed is the nearest row
  to the truth, and is never the wrong way.
- **The ground.** Its final height is exact before it's rounded down. So is the level for any
  millisecond of the script, which is the lowest that the ground stands from then on. No slip begins
  after the script's end.
- **A trench's groups.** A trench has just the slips in which the catalog lists its block, and each is
  in exactly one group. Given each slip's level, the groups, their offsets and totals, and which are
  events all follow the rules in [Trench logs](#trench-logs). The last total is exactly the block's
  final offset.
- **The table's arithmetic.** For the times and the offset that it's given, each figure is exact before
  it's rounded, and is left out just when there's too little to go on.

The proofs leave out four things, which are only tested:

- **Reading a script.** They begin with the settings and strokes as they were read, and not with the
  script's text.
- **The physics.** Stepping uses the program's own arithmetic for one millisecond of a sliding block,
  a swaying tower or seismograph, and the drum. A mistake there would be in both.
- **Passing figures from one step to the next.** That's giving each slip the level for its own time,
  choosing the times and the offset for each column of the table, gathering a wall's slips into beds,
  and taking every slip through the rounding to whole millimetres.
- **Printing.** They end with the numbers and the ink, and not with what's printed.

## What's only tested

- **The physics** is compared with a separately written model, including which pen draws which sway
  and when the drum turns. The whole outcome has to match, on short scripts for up to 7 blocks, drawn
  from the whole range of every setting. A sliding block and a swaying tower also agree with the
  textbook's formulas. A swing that stops dead wouldn't have gone on to pass any `limit` by itself.
- **Coming to rest** after the crank stops, so that the run does end, is tried on drawn rows and towers.
- **Reading a script** is tried by writing drawn exhibits out as scripts and reading them back. A
  mistake is blamed on its own line, with any kind of line ending.
- **A stopped run's message** is compared with what the model gives, including which line the blamed
  stroke was on. Drawn scripts fling a block in each way.
- **The catalog's size** is tried by running the built program with exactly 1,000,000 slips, and with
  more. The proofs are for any size.
- **A trench's whole log** is compared with that of a separately written model, which notes the
  ground's height in every millisecond. That includes each depth and age, the events' numbers and both
  columns. The built program also logs 1,000,000 slips over 99.9 million years.
- **`sediment`, `erode`, `bed` and `sees`** change no other part. Drawn exhibits are printed with them
  and without.
- **`--whole-mm`** changes no other part, message or exit code, on a few examples.
- **Printing** is tried by reading the printed catalog back, comparing it with the outcome and adding
  up its movements, with `--whole-mm` and without. The pictures are compared with examples. A wall's
  steps and beds are measured as printed, for slips drawn in both directions.
- **The layers' textures** are read back from drawn pictures of up to 140 blocks. Each slip has one.
  Slips that touch only share one if the textures ran out, and the picture says so just then.
- **Speed** is tried on drawn rows, where a millisecond of sliding only visits the blocks that have slid
  lately and their neighbours. The built program runs one slip along a million blocks, under a time
  limit.
- **Lost output** is tried by sending a record or the help to a full disk or a closed output, which
  has to exit with 3.

Arithmetic is checked for overflow as the program runs, and indexes for their range, wherever that
isn't ruled out when it's built. If such a check failed, the program would panic and exit with 101.

## Fine print

### Whole millimetres

With `--whole-mm`, the times, the crank and the towers keep their decimals, and the other parts don't
change. A slip lists the same blocks, even if one's movement is shown as `0`.

An offset goes to the nearest millimetre, and a half to the higher number, so -45.500 is `-45`. A
movement is the difference between the block's rounded offsets before and after the slip, as if read
off a ruler. That way a block's movements still add up to its final offset, and each is less than 1 mm
out. So equal slips may not look equal: two of 40.288 mm are shown as `40` and `41`, and end at `81`.

### Textures

In the layers, each slip has one texture, and slips whose cells share an edge get different ones. There
are only 8, so a crowded picture can run out, if a slip touches 8 others that already have them all. A
line above the picture then says `Some layers that touch have the same texture.` It's rare, and comes
of slips that lie in many patches, as when a brisk crank drags a long, rough row. The program doesn't
go back on a choice, so a picture may run out where trying every choice would have found a way.

### Trench walls

The step at the foot of each bed shows the sum of its own movement and all younger beds', to the
nearest row, with a half going away from zero. 14 rows stand for all the beds' movements added without
their signs. The wall doesn't depend on the sediment, or on what the crew can see.

### Tiny sways

A sway of under 0.1 mm stops dead with its block, so many such sways never add up to a larger one.
Because of that, a tower with a limit near 0.2 mm may stand when it should fall, even within one slip.

### Speed and memory

Time goes by the shaking, and not by the years. Ten thousand years of examples/alpine.quake, which is
115,000 slips, took 2.5 seconds. One slip that ran along 100,000 blocks took 0.2 seconds, and along a
million 2 seconds, whether it began at an end or in the middle. But each slip also takes a look at the
whole row. So a rough row of 10,000 blocks took 10 seconds for 47,000 slips, and one that's twice as
long takes three or four times as long.

The whole record is kept until the run ends, so a run's memory grows with its slips and its shaking.
`blocks 8` with `crank 480km at 27mm/y` took 20 seconds and 660 MB to fill the catalog. More blocks,
more pens and towers, longer swaying and a faster drum all take more.

A tower that sways for long is costly, even when no trace is printed. This script took about 8 seconds
and 200 MB for its 674 slips:

    blocks 8
    tower Tall on 4 period 5s damping 1% limit 1m
    crank 27m at 27mm/y
