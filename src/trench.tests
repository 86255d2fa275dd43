import ./dummy { slip }

// Groups a rupture for each pair, which is its level and its distance.
fn grouped(pairs: [(Int, Int)], thinnest_bed: Resolution, sees: Resolution) -> List<Group> {
  ruptures = List.filled_by(pairs.size, i => Rupture { slip: i + 1, tick: i, distance: pairs[i].1 })
  groups_of(ruptures, pairs.map(pair => Micrometres(pair.0)), thinnest_bed, sees)
}

test "a trench has the slips that list its block, under the catalog's numbers" {
  slips = List.filled_by(3, i => slip([(0, 9), (1 + i % 2, i - 5)], tick: 10 * i))
  found = Trench { block: 1 }.findings(slips, [4, 5, 6])
  expect found.levels == [4, 6]
  expect found.ruptures
    == [Rupture { slip: 1, tick: 0, distance: -5 }, Rupture { slip: 3, tick: 20, distance: -3 }]
}

test "thin beds chain slips into one group, and a whole bed parts them" {
  expect grouped([(0, 1), (9, 2), (18, 4), (28, 8)], 10, 0) == [
    Group { start: 3, end: 4, offset: 8, total: 8, is_event: true },
    Group { start: 0, end: 3, offset: 7, total: 15, is_event: true },
  ]
}

test "a crew that can tell any bed parts slips on the same level" {
  expect grouped([(5, 1), (5, 1)], 0, 0).size == 2
}

test "an event's offset is at least what the crew sees, in either direction" {
  pairs = [(0, 30), (1, 29), (2, -29), (3, -30), (4, 50), (4, -50)]
  expect grouped(pairs, 1, 30).map(group => group.is_event) == [false, true, false, false, true]
  expect grouped(pairs, 1, 0).all(group => group.is_event)
}
