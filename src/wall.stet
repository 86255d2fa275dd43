// Prints the wall of a trench that's dug across the fault at one block. Each slip of that block
// drops the ground on the right, and a bed of sediment then buries the step. So the deeper a bed
// lies, the further it's offset.
import ./catalog { Slip, slip_range }
import ./quantity { thousandths }
import ./texturing { textures }
import ./trench { ruptures_at }

const wall_width = 44
const fault_at_surface = 12

// All of the movement, in either direction, is drawn in this many rows.
const offset_rows = 14

const bedrock = "#"
const bedrock_rows = 2

// The sediment that buried some of the block's slips, and how far they moved it in all.
data Bed { first_slip: Int, last_slip: Int, distance: Int }

pub fn print<E>(slips: [Slip], block: Size, print_line: fn(Str) fails E) {
  print_line("TRENCH WALL AT BLOCK {block + 1}")
  beds = beds_at(slips, block)
  if beds.is_empty() {
    print_line("This block never moved, so the ground is unbroken.")
    return
  }

  print_line("A forward slip drops the right side, and a new bed then buries the step.")
  print_line("")
  print_line("\"".repeat(wall_width))
  (left, right) = sides(beds)
  for depth in 0..max(left.size, right.size) + bedrock_rows {
    fault = fault_at_surface + depth
    var line = texture(left.get(depth)).repeat(fault)

    // The fault doesn't cut the sediment that was laid after the last slip.
    line.add(if depth == 0 { texture(left.get(depth)) } else { "\u{2572}" })
    line.add(texture(right.get(depth)).repeat(wall_width - fault - 1))

    // A bed is described beside its lowest row, where the step that it buried is.
    if right.get(depth) is some(bed) and right.get(depth + 1) != bed {
      line.add(" {thousandths(beds[bed].distance)} mm in ")
      line.add(slip_range(beds[bed].first_slip, beds[bed].last_slip))
    }

    print_line(line)
  }
}

fn texture(bed: Size?) -> Text {
  if bed is some(index) { textures[index] } else { bedrock }
}

// Returns the beds from the oldest. If there are more slips than textures, each bed buries several.
fn beds_at(slips: [Slip], block: Size) -> List<Bed> {
  ruptures = ruptures_at(block, slips)
  count = min(ruptures.size, textures.size)
  List.filled_by(count, i => {
    buried = ruptures[i * ruptures.size / count..(i + 1) * ruptures.size / count]
    Bed {
      first_slip: buried[0].slip,
      last_slip: buried[buried.size - 1].slip,
      distance: buried.sum(rupture => rupture.distance),
    }
  })
}

spec fn is_youngest_first(side: [Size]) -> Bool {
  every depth in 1..side.size { side[depth - 1] >= side[depth] }
}

// How many rows lower a bed's foot is on the right than on the left.
spec fn step_under(bed: Int, left: [Size], right: [Size]) -> Int {
  right.count(other => other >= bed) - left.count(other => other >= bed)
}

// Whether `rows` is the nearest to an offset, with a half going away from zero, when 14 rows stand
// for `total`.
spec fn is_nearest(rows: Int, offset: Int, total: Int) -> Bool {
  if offset == 0 { return rows == 0 }
  excess = offset.sign() * (rows * total - 14 * offset)
  -total < 2 * excess <= total
}

// Returns which bed each row has on the left of the fault and on the right, from the surface down.
// A bed covers both sides with one row, and also fills the side that dropped: the left, if the
// block went backward.
fn sides(beds: [Bed]) -> (List<Size>, List<Size>) {
  claim is_youngest_first(result.0) and is_youngest_first(result.1)

  // The step at the foot of each bed shows its own movement and all younger beds'...
  claim every i in 0..beds.size {
    is_nearest(
      step_under(i, result.0, result.1),
      beds[i..].sum(bed => bed.distance),
      beds.sum(bed => bed.distance.abs()),
    )
  }

  // ...and is never the wrong way.
  claim every i in 0..beds.size {
    step_under(i, result.0, result.1) * beds[i..].sum(bed => bed.distance) >= 0
  }

  total = beds.sum(bed => bed.distance.abs())
  var left = List<Size>(), right = List<Size>(), offset = 0
  for index, bed in reverse beds {
    invariant offset == beds[index..].sum(bed => bed.distance)
    invariant (every other in left { other >= index }) and every other in right { other >= index }
    invariant every i in index..beds.size {
      is_nearest(step_under(i, left, right), beds[i..].sum(bed => bed.distance), total)
    }

    // Each step is rounded from its own offset, so that errors can't add up from bed to bed.
    offset += bed.distance
    step = rows_for(offset, total)
    fill = step - (right.size - left.size)
    spec (left_above, right_above) = (left, right)
    left.grow_by(1 + max(-fill, 0), index)
    right.grow_by(1 + max(fill, 0), index)
    prove left.count(other => other >= index) == left.size
    prove right.count(other => other >= index) == right.size
    prove every i in index + 1..beds.size {
      step_under(i, left, right) == step_under(i, left_above, right_above)
    }
  }

  (left, right)
}

// Returns the nearest number of rows to an offset. A half goes away from zero.
fn rows_for(offset: Int, total: Int) -> Int {
  require offset.abs() <= total
  claim is_nearest(result, offset, total)

  if total == 0 { return 0 }
  offset.mul_div(offset_rows, total, :half_up) else panic("it's at most 14 rows")
}
