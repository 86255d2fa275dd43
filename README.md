# Earthquake Crank Machine

A simulated exhibit for talks about faults. A crank drags a row of spring-linked blocks until they
slip, which shakes toy towers and moves the pens on a paper drum. Each slip is worked out a
millisecond at a time, in whole numbers, and the quiet between slips is skipped in one calculation.
So the crank can turn at a hand's pace, or at the Alpine Fault's 27 mm a year.

    stet build
    tmp/main examples/talk.quake
    tmp/main examples/alpine.quake --only layers
    printf 'blocks 1\ncrank 2m at 27mm/y\n' | tmp/main --only catalog

It prints three parts, and `--only` chooses one. The terminal's font needs Braille characters.
[test/expected/talk.txt](test/expected/talk.txt) is a whole record.

**traces** is the drum's paper, with the start of each slip numbered along the top.

    ───────────────────┬16───┬17────────────┬─┬19───────────────────
                                                ⢀⡤⡀ ⣀⡀
    ⠳⠴⠋⠓⠶⠚⠓⠒⠒⠒⠒⠒⠒⠒⠒⠒⠒⠒⠒⠒⠒⠒⠒⠒⠒⠒⠒⠒⠒⠒⠒⠒⠒⠒⠒⠒⠒⠒⠒⠒⠒⠒⠒⣆⡼ ⢳⣰⠃⠳⣤⠏⠙⠦⠞⠙⠦⠖⠛⠒⠒⠒⠒⠒ block 4

                                                  ⢠⠇
                             ⠒⠒⠒⠒⠒⠒⠒⠒⠒⠒⠒⠒⠒⠒⠒⠒⠒⠒⠲⣄ ⡎                  Chimney
                                                ⠘⠚⠁

**catalog** lists every slip, how far it moved each block in mm, and any tower that it felled.

    Slip 11 at 00:01:20.460, crank 60.345 mm, from block 4, for 0.301 s
       [2]   16.820   [3]   24.420   [4]   20.170
       Chimney fell, 0.283 s after the slip began

**layers** stacks each block's slips up to its final offset, and draws the wall of any trench, where
the older beds are offset further than the younger ones.

It exits with 1 for a mistake in the script or a block flung off the track, 2 for a wrong option or
a file that can't be read, and 3 if output was lost.

## Scripts

A script sets the exhibit up, beginning with `blocks`, and then works the crank. `#` starts a comment.

| Line | What it does |
|-|-|
| `blocks 8 grip 3N` | Makes the row, with any block settings |
| `block 3-4 grip 5N link 40N/m` | Changes one block, or a run of them |
| `tower Chimney on 3 period 0.4s` | Stands a tower on a block, with its own pen and any tower settings |
| `pen on 4` | Puts a seismograph on a block. If there's none, the middle block gets one |
| `drum 4s` | Sets the time for a turn of the drum, from 1s to 1h. It's 6s otherwise |
| `trench on 5` | Digs a trench at a block when the run is over |
| `crank 90mm over 2min` | Turns the crank steadily. A negative distance turns it back |
| `crank 1m at 27mm/y` | The same, at a given speed |
| `wait 10s` | Holds the crank still |
| `rebuild` | Stands the fallen towers up again |

| Setting | Default | Range | Meaning |
|-|-|-|-|
| `mass` | 500g | 100g to 10kg | The block's mass |
| `spring` | 60N/m | 0N/m to 10000N/m | Its spring to the crank's bar. With none, only its neighbours drag it |
| `link` | 120N/m | 0N/m to 10000N/m | Its spring to the next block |
| `grip` | 4N | 0.5N to 1000N | The most load that it holds without slipping |
| `sliding` | 70% | 10% to 99% | Its friction while it slides, as a share of its grip |
| `period` | 0.4s | 50ms to 5s | The time that a tower takes to sway back and forth |
| `damping` | 10% | 1% to 100% | How quickly its swaying dies away |
| `limit` | 30mm | 1um to 1m | It falls if it sways further than this |

The units are `um mm cm m km`, `ms s min h d y`, `g kg`, `mN N`, `N/m` and `%`. A row can have a
million blocks, the track runs 1000 km each way, and a script can last 100 million years.

Time goes by the shaking, and not by the years. Ten thousand years of examples/alpine.quake, which is
115,000 slips, took 3 seconds. A rough row of 10,000 blocks took 26 seconds for 36,000 slips.

## What's proved

- A stuck block stays exactly as it is unless its load exceeds its grip, and then it breaks loose in
  that same millisecond. That includes the blocks far from a slip, which the program doesn't visit.
- Every block holds in every millisecond that's skipped, so no slip is skipped over. A slip is dated
  from the first millisecond in which a block doesn't hold.
- Each block's final offset is the exact sum of its movements in the catalog. Printing those numbers
  is only tested.
- Each stroke of the crank ends at the right place and time, however much of it was skipped. Reading
  the strokes from the script is only tested.
- A tower or a seismograph that's at rest stays so while its block is stuck.

## What's only tested

- The whole outcome, with each slip's movements, the towers and the pen traces, equals that of a plain
  model which steps every block through every millisecond.
- A sliding block and a swaying tower agree with the textbook's formulas.
- Everything comes to rest after the crank stops.
- The script reader, its messages and the pictures.

Arithmetic is checked for overflow as the program runs, wherever that isn't ruled out when it's built.
