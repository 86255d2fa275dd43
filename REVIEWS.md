# Reviews

## 2027-01-09, of 18de8c9

One bug was found, in the picture of layers. No wrong figure, panic or lost output was found.

### What was tried
- 69,000 drawn scripts of 1 to 70 blocks, with settings out to their limits, jerks, backward cranks,
  sediment and erosion. Every run came to rest. The printed movements added up, with `--whole-mm` and
  without, and each log's lines and table matched a separate reference that read the printed catalog.
- 2,816 pictures of layers with one slip to a layer, compared cell by cell with their catalogs.
- Malformed numbers, amounts at and past their limits, odd names and encodings, a script twice over,
  the record fed back in, a link, a folder, a full disk and closed streams.
- 1,000,000 blocks, a script of 1,000,000 lines, and 20,000 blocks with a tower, a pen and a trench
  on each. None took over 8 seconds.

### Bug: two slips that lie side by side can be drawn as one layer
**Input:** `tmp/main examples/talk.quake --only layers`

**The right answer:** slips 3 and 11 have different textures. They touch where block 4 meets block 5,
and NOTES.md says that "layers that touch have different textures, unless one slip lies on all 8
textures at once". Neither lies on more than one. The picture itself says that each layer is one slip.

**What it did:** both are `·`, with no edge between them. These are the bottom four rows:

     20.000 ┬== 5 ===~~ 8 ~~~·········· 11 ··░░ 9 ░░░oooooooo██████████ 6 ███
            │========~~~~~~~~················░░░░░░░░▒▒ 4 ▒▒▒████████████████
            │░░ 1 ░░░▓▓ 2 ▓▓▓·················· 3 ····· 3 ····· 3 ···████████
            │░░░░░░░░▓▓▓▓▓▓▓▓········································████████

So slip 3 (blocks 5 to 7) and slip 11 (blocks 2 to 4, which fells the Chimney) look like one rupture
across six blocks, and only the numbers say otherwise. test/expected/talk.txt has the same picture.

With over 16 blocks there are no numbers. Here, slip 8 (block 20) and slip 15 (blocks 16 to 19) are
one patch of `~` at the top right:

    blocks 20 link 70N/m grip 3N
    block 3 grip 2N
    crank 90mm over 1h

It happened in 782 of the 2,816 pictures, which were of 4 to 32 blocks that were only cranked forward.

### For the owner to decide
README.md or NOTES.md allows each of these, so none is counted as a bug.

1. **A whole-millimetre movement can look plainly misrounded.** In examples/talk.quake, slip 19 moves
   block 1 by 19.078 mm and block 4 by 21.692 mm, and the handout says `20` and `21`. Of that
   catalog's 61 figures, 12 aren't the nearest. That's the price of adding up, and is NOTES.md's open
   question. The handout doesn't explain it.
2. **The exception for a slip that lies on all 8 textures isn't rare.** In 155 of the 2,816 pictures, a
   slip has the texture of one beneath it, so two earthquakes look like one larger one. Slips 3 and 10
   do at block 9 with `blocks 12 link 70N/m grip 3N`, a grip of 5N on blocks 4, 9 and 11, and
   `crank 150mm over 1h`.
3. **Tiny sways never add up, so a tower can stand that resonance would fell.** Take
   `blocks 1 spring 10000N/m grip 0.5N sliding 80%`, `tower T on 1 period 200ms damping 1% limit 0.2mm`
   and `crank 10mm at 113um/s`. The tower stands, with a widest sway of 0.022 mm. With the grip, the
   limit, the distance and the speed all 100 times as large, it falls.
4. **A tower that sways for long is costly, even when no trace is printed.** `blocks 8`,
   `tower Tall on 4 period 5s damping 1% limit 1m` and `crank 270m at 27mm/y` took 51 seconds and 2 GB
   under `--only catalog`, for 6,749 slips. A tenth of the distance took a tenth of each.
5. **Two distant blocks that slide together cost as much as the whole row between them.**
   `blocks 1000000 grip 1000N link 0N/m`, `block 1 grip 4N` and `crank 10m at 27mm/y` took 3 seconds.
   With `block 1000000 grip 4N` as well, the same 249 slips took 150 seconds.
