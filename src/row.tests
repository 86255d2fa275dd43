import random
import ./block { Mass, newton }
import ./units { millimetre, second }

// Holds the crank still until the row is at rest, and returns the offsets.
fn offsets_after(settings: [Settings], crank: Position) -> List<Int> {
  var row = Row.new(settings)
  while row.tick(crank) {}
  expect row.is_asleep(crank)
  row.blocks.map(block => block.offset)
}

const weak = Settings { spring: 100, link: 100, grip: newton }
const strong = Settings { ..weak, grip: 50 * newton }

test "a row holds until its weakest block's grip is exceeded" {
  var row = Row.new([strong, weak, strong])
  expect not row.tick(10 * millimetre)
  expect row.calm == Span { low: -10 * millimetre, high: 10 * millimetre }
  expect row.tick(10 * millimetre + 1)
  expect row.blocks.map(block => block.is_stuck()) == [true, false, true]
}

test "strong neighbours stop a slip" {
  // It loses 0.3 N of friction against 300 N/m, so it slides twice 1 mm.
  expect offsets_after([strong, weak, strong], 10 * millimetre + 1) == [0, 2001, 0]
}

test "a slip wakes sleeping blocks on both sides, and treats them alike" {
  nearly = Settings { ..weak, grip: newton + 1000 }
  var settings = List.filled(9, nearly)
  settings[4] = weak
  offsets = offsets_after(settings, 10 * millimetre + 1)
  expect offsets.all(offset => offset > 0) and offsets == offsets.reversed()
}

test "a block with no spring is towed by its link" {
  offsets = offsets_after([weak, Settings { ..weak, spring: 0 }], 100 * millimetre)
  expect offsets[1] > 0 and (offsets[0] - offsets[1]).abs() <= 10 * millimetre
}

test "a swinging block never gains energy" (mass: Mass) {
  lively = Settings { mass, spring: 10_000, grip: newton / 2, sliding: 10 }
  var row = Row.new([lively]), ticks = 0
  while row.tick(5 * millimetre) {
    ticks += 1
    expect (row.blocks[0].offset - 5 * millimetre).abs() <= 5100 and ticks < 60 * second
  }
}

type FewBlocks = List<Settings> where it.size <= 6
type Jerk = Int where -3 * millimetre <= it <= 3 * millimetre

test "any row comes to rest after a jerk" (blocks: FewBlocks, jerk: Jerk) {
  var row = Row.new(blocks), ticks = 0
  while row.tick(jerk) {
    ticks += 1
    expect ticks < 3600 * second
  }

  expect row.is_asleep(jerk)
}

// Whether the next tick will visit a block.
fn Row.visits(self, i: Int) -> Bool { @awake.any(run => run.first <= i < run.end) }

// The weak blocks set slips off, which run along the row in both directions, meet, or are stopped
// by a strong one. A heavy block is still sliding long after those around it have stuck.
fn long_row(edit rng: random.Rng) -> List<Settings> {
  var settings = List.filled(1 + rng.below(80), Settings {})
  for _ in 0..1 + rng.below(6) {
    settings[rng.below(settings.size)] = match rng.below(4) {
      0 => Settings { grip: 20 * newton }
      1 => Settings { mass: 10_000, grip: 3_900_000, sliding: 10 }
      else => Settings { grip: 3_900_000 }
    }
  }

  settings
}

test "ticks only visit the blocks that have slid lately, and their neighbours" (seed: u32) {
  var rng = random.new(seed)
  var row = Row.new(long_row(edit rng))
  var last_slid = List.filled(row.blocks.size, -1000), now = 0

  // The crank stays put, or else creeps on until the rest of the row goes too.
  speed = rng.below(3)
  while row.tick(65_001 + speed * min(now, 1000)) {
    now += 1
    for i, block in row.blocks {
      if not block.is_stuck() { last_slid[i] = now }
    }

    for i in 0..last_slid.size {
      nearby = last_slid[max(i - 1, 0)..min(i + 2, last_slid.size)]
      expect not row.visits(i) or nearby.any(tick => now - tick < 100)
    }
  }
}
