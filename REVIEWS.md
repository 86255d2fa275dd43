# Reviews

## 2027-01-09, of 18de8c9

One bug was found, in the picture of layers. No wrong figure, panic or lost output was found.

### What was tried
- 69,000 drawn scripts of 1 to 70 blocks, with settings out to their limits, jerks, backward cranks,
  sediment and erosion. Every run came to rest. The printed movements added up, with `--whole-mm` and
  without, and each log's lines and table matched a separate reference that read the printed catalog.
- 2,816 pictures of layers with one slip to a layer, compared cell by cell with their catalogs.
- Malformed numbers, amounts at and past their limits, odd names and encodings, a script twice over,
  the record fed back in, a link, a folder, a full disk and closed streams.
- 1,000,000 blocks, a script of 1,000,000 lines, and 20,000 blocks with a tower, a pen and a trench
  on each. None took over 8 seconds.

### Bug: two slips that lie side by side can be drawn as one layer
**Input:** `tmp/main examples/talk.quake --only layers`

**The right answer:** slips 3 and 11 have different textures. They touch where block 4 meets block 5,
and NOTES.md says that "layers that touch have different textures, unless one slip lies on all 8
textures at once". Neither lies on more than one. The picture itself says that each layer is one slip.

**What it did:** both are `·`, with no edge between them. These are the bottom four rows:

     20.000 ┬== 5 ===~~ 8 ~~~·········· 11 ··░░ 9 ░░░oooooooo██████████ 6 ███
            │========~~~~~~~~················░░░░░░░░▒▒ 4 ▒▒▒████████████████
            │░░ 1 ░░░▓▓ 2 ▓▓▓·················· 3 ····· 3 ····· 3 ···████████
            │░░░░░░░░▓▓▓▓▓▓▓▓········································████████

So slip 3 (blocks 5 to 7) and slip 11 (blocks 2 to 4, which fells the Chimney) look like one rupture
across six blocks, and only the numbers say otherwise. test/expected/talk.txt has the same picture.

With over 16 blocks there are no numbers. Here, slip 8 (block 20) and slip 15 (blocks 16 to 19) are
one patch of `~` at the top right:

    blocks 20 link 70N/m grip 3N
    block 3 grip 2N
    crank 90mm over 1h

It happened in 782 of the 2,816 pictures, which were of 4 to 32 blocks that were only cranked forward.

### For the owner to decide
README.md or NOTES.md allows each of these, so none is counted as a bug.

1. **A whole-millimetre movement can look plainly misrounded.** In examples/talk.quake, slip 19 moves
   block 1 by 19.078 mm and block 4 by 21.692 mm, and the handout says `20` and `21`. Of that
   catalog's 61 figures, 12 aren't the nearest. That's the price of adding up, and is NOTES.md's open
   question. The handout doesn't explain it.
2. **The exception for a slip that lies on all 8 textures isn't rare.** In 155 of the 2,816 pictures, a
   slip has the texture of one beneath it, so two earthquakes look like one larger one. Slips 3 and 10
   do at block 9 with `blocks 12 link 70N/m grip 3N`, a grip of 5N on blocks 4, 9 and 11, and
   `crank 150mm over 1h`.
3. **Tiny sways never add up, so a tower can stand that resonance would fell.** Take
   `blocks 1 spring 10000N/m grip 0.5N sliding 80%`, `tower T on 1 period 200ms damping 1% limit 0.2mm`
   and `crank 10mm at 113um/s`. The tower stands, with a widest sway of 0.022 mm. With the grip, the
   limit, the distance and the speed all 100 times as large, it falls.
4. **A tower that sways for long is costly, even when no trace is printed.** `blocks 8`,
   `tower Tall on 4 period 5s damping 1% limit 1m` and `crank 270m at 27mm/y` took 51 seconds and 2 GB
   under `--only catalog`, for 6,749 slips. A tenth of the distance took a tenth of each.
5. **Two distant blocks that slide together cost as much as the whole row between them.**
   `blocks 1000000 grip 1000N link 0N/m`, `block 1 grip 4N` and `crank 10m at 27mm/y` took 3 seconds.
   With `block 1000000 grip 4N` as well, the same 249 slips took 150 seconds.

## 2027-01-09, of 72f5b7a

This review looked where the one above didn't. It found three bugs: one of speed, and two small ones.
No wrong figure was found. The code hasn't changed since the review above, so its bug stands too.

### What was tried
- **The physics.** 4,000 single slips of 1 to 6 blocks, with three towers each, against a separate
  floating-point model in steps of 2 µs. In 99% of them the offsets were within 0.6% of the largest, and
  the widest sways within 3.2%. The worst were off by 71% and 46%, both with a 100 g block on stiff
  springs and movements of under 0.4 mm. Rows of 3,000 of the lightest, stiffest blocks came to rest.
- **The traces.** 3,000 drawn scripts with jerks, backward cranks, falls and rebuilds. Their Braille was
  read back and compared with separately written pens, towers and drum. Every mark, number and fall
  matched, and every peak to 1 µm. So did the ink, but for 1 to 3 dots in each of four records.
- **The pictures.** 6,000 drawn scripts of 1 to 130 blocks, cranked both ways. The layers matched their
  catalogs cell by cell, including grouped layers, their keys, negative offsets and several panels. Each
  trench wall's figures matched too. Another 6,000 walls were of one block, cranked to and fro.
- **The command line.** Repeated, shortened and empty options, odd file names, and a script that comes
  slowly through a pipe.
- **Size.** Ten thousand years of examples/alpine.quake took 3 seconds, as README.md says. So did the
  logs of a rough row of 2,000 blocks with a trench on each.

### Bug 1: one slip that runs along a long row takes minutes
**Input,** with `--only catalog`:

    blocks 100000
    block 1 grip 3.9N
    crank 70mm at 27mm/y

**The right answer:** this catalog of one slip, in seconds. README.md allows a million blocks, and says
that "time goes by the shaking". The slip runs from one end to the other, and no more than 12 blocks
ever slide at once. A separate program with the same arithmetic got the same duration and the same
100,000 offsets in 0.4 seconds.

**What it did:** it gave the right catalog after 7 minutes 56 seconds. Without the second line, the run
takes 0.3 seconds.

| Blocks | 10,000 | 20,000 | 40,000 | 100,000 |
|-|-|-|-|-|
| Seconds | 4 | 18 | 81 | 476 |

At that rate a million blocks would take about 13 hours. README.md warns of such growth for a rough row
with thousands of slips, but this row is smooth and has one. Unlike item 5 above, its sliding blocks are
all close together.

### Bug 2: a trench wall can show the fault offset the wrong way
**Input,** with `--only layers`:

    blocks 1
    trench on 1
    crank 260mm over 1min
    crank -280mm over 1min
    crank 230mm over 1min
    crank -330mm over 1min
    crank 220mm over 1min

**The right answer:** the bedrock is lower on the right, by about a row. The block ends 37.769 mm
forward, a row here is about 50 mm, and the picture says that "a forward slip drops the right side".

**What it did:** the bedrock, `#`, is two rows lower on the left, as if the block had ended 100 mm back.
The figures beside the wall are right. These are its last five rows:

    ·························╲░░░░░░░░░░░░░░░░░░ 82.515 mm in slips 1 to 2
    ▓▓▓▓▓▓▓▓▓▓▓▓▓▓▓▓▓▓▓▓▓▓▓▓▓▓╲#################
    ░░░░░░░░░░░░░░░░░░░░░░░░░░░╲################
    ############################╲###############
    #############################╲##############

It's rare, and was seen only with a crank that's turned both ways. Of the 6,000 one-block walls, 48 had
the bedrock two rows or more from its place. This was the only one on the wrong side by over 30 mm.

### Bug 3: help that can't be written exits as a panic does
**Input:** `tmp/main --help >/dev/full`, or `tmp/main --help >&-`

**The right answer:** exit code 3, which README.md gives "if output was lost". A record that's sent to
/dev/full does exit with 3.

**What it did:** it said `The program couldn't write its standard output.` and exited with 101, which
README.md gives for a panic.

### For the owner to decide
1. **Stopping dead can save a tower within a single slip.** Item 3 above needs many slips, but one is
   enough. This tower stands, with a widest sway of 0.126 mm. In the finer model it sways 0.234 mm, and
   would fall. The program fells it too when the slip and the limit are 100 times as large. NOTES.md
   allows this, and only a limit near the least should be affected.

       blocks 3
       block 1 mass 10kg spring 301N/m link 10000N/m grip 1150mN sliding 72%
       block 2 mass 100g spring 937N/m link 1106N/m grip 1056mN sliding 25%
       block 3 mass 180g spring 1290N/m grip 31232mN sliding 73%
       tower T on 2 period 87ms damping 1% limit 0.2mm
       crank 1128um over 1h
