import random
import ./captured { lines_from }
import ./dummy { slip }

// The wall of a trench at the first block.
fn wall_lines(slips: [Slip]) -> List<Text> { lines_from(print_line => print(slips, 0, print_line)) }

test "only the slips that moved this block leave a bed" {
  expect beds_at([slip([(0, 5)]), slip([(1, 6)]), slip([(0, -7)])], 0) == [
    Bed { first_slip: 1, last_slip: 1, distance: 5 },
    Bed { first_slip: 3, last_slip: 3, distance: -7 },
  ]
}

test "the side that dropped gets the thicker bed" {
  (left, right) = sides(beds_at([slip([(0, 8)]), slip([(0, -2)]), slip([(0, 4)])], 0))
  expect left == [2, 1, 1, 1, 0]
  expect right == [2, 2, 2, 2, 2, 1, 0, 0, 0, 0, 0, 0, 0, 0, 0]
}

test "the beds add up to the offset, and the wall is a rectangle" (distances: List<i16>) {
  slips = distances.map(distance => slip([(0, Int(distance))]))
  expect beds_at(slips, 0).sum(bed => bed.distance) == distances.sum(distance => Int(distance))

  lines = wall_lines(slips)
  for line in lines[min(3, lines.size)..] { expect line.cut(' ').0.char_count() == wall_width }
}

// How many of a printed wall's rows have one of these textures, at its left edge and at its right.
fn thickness(wall: [Text], wanted: [Text]) -> (Int, Int) {
  (
    wall.count(row => wanted.any(one => row.starts_with(one))),
    wall.count(row => wanted.any(one => row.cut(' ').0.ends_with(one))),
  )
}

// Small movements are often exactly half a row, or cancel out.
test "each printed step is the nearest to the truth, whichever way the slips went" (seed: u32) {
  var rng = random.new(seed)
  most = each(2, 7, 100_000)
  slips = List.filled_by(1 + rng.below(20), _ => {
    slip([(0, (1 + rng.below(most)) * if rng.below(2) == 0 { 1 } else { -1 })])
  })

  lines = wall_lines(slips)
  distances = beds_at(slips, 0).map(bed => bed.distance)
  total = max(distances.sum(distance => distance.abs()), 1)
  for bed, distance in distances {
    (left, right) = thickness(lines[4..], textures[bed..])
    expect F64(right - left) == (F64(14 * distances[bed..].sum()) / F64(total)).round()

    (own_left, own_right) = thickness(lines[4..], textures[bed..bed + 1])
    expect (distance < 0 or own_left == 1) and (distance > 0 or own_right == 1)
  }
}
