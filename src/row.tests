import ./block { newton }
import ./units { millimetre }

// Holds the crank still until the row is at rest, and returns the offsets.
fn offsets_after(settings: [Settings], crank: Position) -> List<Int> {
  var row = Row.new(settings)
  while row.tick(crank) {}
  expect row.is_asleep(crank)
  row.blocks.map(block => block.offset)
}

const weak = Settings { spring: 100, link: 100, grip: newton }
const strong = Settings { ..weak, grip: 50 * newton }

test "a row holds until its weakest block's grip is exceeded" {
  var row = Row.new([strong, weak, strong])
  expect not row.tick(10 * millimetre)
  expect row.calm == Span { low: -10 * millimetre, high: 10 * millimetre }
  expect row.tick(10 * millimetre + 1)
  expect row.blocks.map(block => block.is_stuck()) == [true, false, true]
}

test "strong neighbours stop a slip" {
  // It loses 0.3 N of friction against 300 N/m, so it slides twice 1 mm.
  expect offsets_after([strong, weak, strong], 10 * millimetre + 1) == [0, 2001, 0]
}

test "a slip wakes sleeping blocks on both sides, and treats them alike" {
  nearly = Settings { ..weak, grip: newton + 1000 }
  var settings = List.filled(9, nearly)
  settings[4] = weak
  offsets = offsets_after(settings, 10 * millimetre + 1)
  expect offsets.all(offset => offset > 0) and offsets == offsets.reversed()
}

test "a block with no spring is towed by its link" {
  offsets = offsets_after([weak, Settings { ..weak, spring: 0 }], 100 * millimetre)
  expect offsets[1] > 0 and (offsets[0] - offsets[1]).abs() <= 10 * millimetre
}
