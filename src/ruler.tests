expect nearest_mm(16_066) == 16 and nearest_mm(15_833) == 16
expect nearest_mm(38_499) == 38 and nearest_mm(38_500) == 39
expect nearest_mm(-45_500) == -45 and nearest_mm(-45_501) == -46
expect nearest_mm(-500) == 0 and nearest_mm(499) == 0
expect nearest_mm(units.track_length) == 1_000_000_000
expect nearest_mm(-units.track_length) == -1_000_000_000

// What a lone block's slips are rounded to.
fn rounded(distances: [Int]) -> List<Int> {
  var ruler = Ruler.new(1)
  distances.map(distance => ruler.round([Movement { block: 0, distance }])[0].distance)
}

expect rounded([40_288, 40_288, 40_288]) == [40, 41, 40]
expect rounded([400, 400, 400, 400, 400]) == [0, 1, 0, 1, 0]
expect rounded([-400, -400, -400, -400, -400]) == [0, -1, 0, -1, 0]
expect rounded([-500, 1000, -1000]) == [0, 1, -1]

test "one block's fractions are never carried to another" {
  var ruler = Ruler.new(3)
  _ = ruler.round([Movement { block: 0, distance: 400 }, Movement { block: 2, distance: -400 }])
  expect ruler.round(List.filled_by(3, block => Movement { block, distance: 1200 })) == [
    Movement { block: 0, distance: 2 },
    Movement { block: 1, distance: 1 },
    Movement { block: 2, distance: 1 },
  ]
}
