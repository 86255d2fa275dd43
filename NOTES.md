# Notes

## Open questions
None.

## Rules that must always hold
1. A stuck block moves only when its load exceeds its grip, and then it always breaks loose.
2. Skipping quiet time never misses or shifts a slip. The result is what stepping through every
   millisecond would give, for the towers and pens too.
3. Each slip has one entry in the catalog, in order, with its own time, crank position and first
   block. Each of a trench's slips is in exactly one line of its log.
4. What's printed adds up. A block's final offset is exactly the sum of its movements in the catalog,
   even in whole millimetres, and is exactly the last total in its trench's log.
5. The crank goes exactly as far as the script says, however slowly it turns.
6. Nothing shakes unless its own block has slipped, and no slip elsewhere is blamed for a tower's
   fall. Everything comes to rest after the crank stops.
7. A script is run as written, or refused with the line at fault. No number is silently changed.
8. A run is stopped only for a reason that stepping through every millisecond would also meet, and the
   message gives that reason and the line of the right `crank`.
9. The ground's height and every figure in a log are exact, however long the script.
10. How a run is shown never changes what happened. `sediment`, `erode`, `bed` and `sees` affect no
    part but the log, and `--whole-mm` only the catalog's movements, its final offsets and their unit.
11. Rounding never misleads. No figure in whole millimetres is as much as 1 mm from the true one, and
    every step in a trench wall is within half a row of the truth, and never the wrong way.
12. Each slip keeps one texture. Two slips that touch in the layers never share one, unless the picture
    says so, and it only says so if they do.

## Other rules
- A slip is an unbroken run of milliseconds in which some block is sliding, so distant patches that
  slide at the same time are one slip.
- Towers don't push back on their blocks.
- After the script ends, the crank stays put until everything is at rest, so the last slip is whole.
- A year is 365 days. A stroke that's given by its speed has its time rounded up to a millisecond.
- An amount that's finer than 1 µm, 1 ms, 1 g, 1 µN, 1 N/m or 1% is refused, and not rounded.
- If several blocks break loose in the same millisecond, the slip is "from" the lowest numbered.
- A slip doesn't list a block that ended where it began.
- The catalog's figures end in every 15th column. A block number from 1000 up pushes the rest of its
  line along. So does a figure of over 8 characters, as 10000.000 is and 10000 isn't.
- A script's lines may end with LF, CR LF or a lone CR.
- A later setting replaces an earlier one. The last block's `link` has nothing to pull.
- A tower's name is one word, and no two towers share one.
- A seismograph has a period of 0.2 s and 7% damping.
- Shaking has no limit. A crank that keeps a block sliding makes one long slip, however much paper
  that takes.
- A fallen tower's pen is lifted until it's rebuilt. Its widest sway is counted only up to the fall.
- If two reasons to stop come in the same millisecond, either may be given.
- In the layers, a backward slip wears away what earlier ones laid, and a movement of less than a row
  may not show. If some block has more than 12 slips, they're all grouped into at most 8 layers. A
  trench has at most 8 beds, and a backward slip drops its left side.
- A bed is one row thick on the side of the wall that didn't drop.
- Grouped layers, and those of 8 slips or fewer, take the textures in order.
- A row of over 64 blocks is drawn in panels. Slips that only meet between two panels get different
  textures if they can, but the picture doesn't say so if they can't, since no cells share an edge.
