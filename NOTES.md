# Notes

## Open questions
SPEC.md is a brief, so these were decided here. The owner may want them otherwise.
- **How fast does the drum turn?** A steady drum would print years of blank paper. This one turns
  only while something moves, as a triggered strong-motion recorder does.
- **What is one slip?** Here it's an unbroken run of milliseconds in which some block is sliding. Two
  distant patches that slide at the same time are one slip.
- **Do towers push back?** No. They're too light to move a block.

## Rules that must always hold
1. A stuck block moves only when its load exceeds its grip, and then it always breaks loose.
2. Skipping quiet time never misses or shifts a slip. The result is what stepping through every
   millisecond would give, for the towers and pens too.
3. Each block's final offset is the exact sum of its movements in the catalog, as printed.
4. The crank goes exactly as far as the script says, however slowly it turns.
5. Nothing shakes unless a block has slipped, and everything comes to rest after the crank stops.
6. A script is run as written, or refused with the line at fault. No number is silently changed.
