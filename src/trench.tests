import ./catalog { Movement, Onset }

// Each pair is a level and a distance.
fn ruptures(pairs: [(Int, Int)]) -> List<Rupture> {
  List.filled_by(pairs.size, i => Rupture {
    slip: i + 1,
    tick: i,
    level: pairs[i].0,
    distance: pairs[i].1,
  })
}

test "a trench has the slips that list its block, under the catalog's numbers" {
  slips = List.filled_by(3, i => Slip {
    onset: Onset { tick: 10 * i, crank: 0, block: 0 },
    duration: 1,
    movements: [Movement { block: 0, distance: 9 }, Movement { block: 1 + i % 2, distance: i - 5 }],
  })

  expect Trench { block: 1 }.findings(slips, [4, 5, 6]).ruptures == [
    Rupture { slip: 1, tick: 0, level: 4, distance: -5 },
    Rupture { slip: 3, tick: 20, level: 6, distance: -3 },
  ]
}

test "thin beds chain slips into one group, and a whole bed parts them" {
  expect groups_of(ruptures([(0, 1), (9, 2), (18, 4), (28, 8)]), 10, 0) == [
    Group { start: 3, end: 4, offset: 8, total: 8, is_event: true },
    Group { start: 0, end: 3, offset: 7, total: 15, is_event: true },
  ]
}

test "a crew that can tell any bed parts slips on the same level" {
  expect groups_of(ruptures([(5, 1), (5, 1)]), 0, 0).size == 2
}

test "an event's offset is at least what the crew sees, in either direction" {
  pairs = [(0, 30), (1, 29), (2, -29), (3, -30), (4, 50), (4, -50)]
  expect groups_of(ruptures(pairs), 1, 30).map(group => group.is_event)
    == [false, true, false, false, true]
  expect groups_of(ruptures(pairs), 1, 0).all(group => group.is_event)
}
