import ./catalog { Movement, Onset }

fn slip(block: Size, distance: Int) -> Slip {
  Slip {
    onset: Onset { tick: 1, crank: 0, block },
    duration: 1,
    movements: [Movement { block, distance }],
  }
}

test "only the slips that moved this block leave a bed" {
  expect beds_at([slip(0, 5), slip(1, 6), slip(0, -7)], 0) == [
    Bed { first_slip: 1, last_slip: 1, distance: 5 },
    Bed { first_slip: 3, last_slip: 3, distance: -7 },
  ]
}

test "the side that dropped gets the thicker bed" {
  (left, right) = sides(beds_at([slip(0, 8), slip(0, -2), slip(0, 4)], 0))
  expect left == [2, 1, 1, 1, 0]
  expect right == [2, 2, 2, 2, 2, 1, 0, 0, 0, 0, 0, 0, 0, 0, 0]
}

test "the beds add up to the offset, and the wall is a rectangle" (distances: List<i16>) {
  slips = distances.map(distance => slip(0, distance))
  expect beds_at(slips, 0).sum(bed => bed.distance) == distances.sum(distance => Int(distance))

  var lines = List<Text>()
  print(slips, 0, line => lines.push(line))
  for line in lines[min(3, lines.size)..] { expect line.cut(' ').0.char_count() == wall_width }
}
