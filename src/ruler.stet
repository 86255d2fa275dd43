// Rounds the catalog to whole millimetres, as if it were measured with a ruler beside the blocks.
//
// Movements that were each rounded alone wouldn't add up to the final offset. So only offsets are
// rounded, and a movement is the difference between the rounded ones before and after it.
import ./catalog { Movement, moved }
import ./units { millimetre }

// A half goes to the higher number on both sides of zero. If it went away from zero, a movement
// from -0.5 mm to 0.5 mm would come to 2, which is a whole millimetre out.
pub fn nearest_mm(offset: Int) -> Int {
  claim is_nearest(result, offset)

  (offset + millimetre / 2).floor_div(millimetre)
}

spec fn is_nearest(mm: Int, micrometres: Int) -> Bool { -500 < 1000 * mm - micrometres <= 500 }

// `offsets` has exactly where the slips so far have left each block, and `shown` has every movement
// that `round` has returned. Those add up to each block's offset, to the nearest millimetre.
pub type Ruler { offsets: List<Int>, shown: ProofOnly<List<Movement>> = proof_only([]) }
  claim every block, offset in @offsets { is_nearest(moved(@shown, block), offset) }

pub fn Ruler.new(block_count: Size) -> Ruler {
  claim result.offsets.size == block_count and every offset in result.offsets { offset == 0 }
  claim result.shown.is_empty()

  Ruler { offsets: List.filled(block_count, 0) }
}

// Takes the next slip's movements, and returns them in whole millimetres.
pub fn Ruler.round(edit self, movements: [Movement]) -> List<Movement> {
  claim @shown == old @shown + result
  claim @offsets.size == (old @offsets).size and every block, offset in @offsets {
    offset == (old @offsets)[block] + moved(movements, block)
  }

  // The same blocks are listed, and no figure is as much as 1 mm from the true one.
  claim result.size == movements.size
    and every i, movement in movements { is_close(result[i], movement) }

  var rounded = List<Movement>()
  for movement in movements {
    before = @offsets[movement.block]
    after = before + movement.distance
    @offsets[movement.block] = after
    rounded.push(Movement { ..movement, distance: nearest_mm(after) - nearest_mm(before) })
  }

  @shown = proof_only(@shown + rounded)
  rounded
}

spec fn is_close(rounded: Movement, exact: Movement) -> Bool {
  rounded.block == exact.block and -1000 < 1000 * rounded.distance - exact.distance < 1000
}
