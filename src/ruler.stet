// Reads the catalog in whole millimetres, as if off a ruler beside the blocks.
//
// Movements that were each rounded alone wouldn't add up to the final offset. So only offsets are
// rounded, and a movement is the difference between the readings before and after it.
import ./catalog { Movement }
import ./units { millimetre }

// A half goes to the higher number on both sides of zero. If it went away from zero, a movement
// from -0.5 mm to 0.5 mm would read as 2, which is a whole millimetre out.
pub fn nearest_mm(offset: Int) -> Int { (offset + millimetre / 2).floor_div(millimetre) }

// `offsets` has exactly where the slips so far have left each block.
pub type Ruler { offsets: List<Int> }

pub fn Ruler.new(block_count: Size) -> Ruler { Ruler { offsets: List.filled(block_count, 0) } }

// Takes the next slip's movements, and returns them in whole millimetres.
pub fn Ruler.read(edit self, movements: [Movement]) -> List<Movement> {
  var rounded = List<Movement>()
  for movement in movements {
    before = @offsets[movement.block]
    after = before + movement.distance
    @offsets[movement.block] = after
    rounded.push(Movement { ..movement, distance: nearest_mm(after) - nearest_mm(before) })
  }

  rounded
}
