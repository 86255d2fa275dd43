import random
import ./block { Settings, newton }
import ./drawn
import ./exhibit { Action }
import ./model
import ./script
import ./tower { Design, min_limit }
import ./units { metre, millimetre, second, year }

fn between(edit rng: random.Rng, low: Int, high: Int) -> Int { low + rng.below(high - low + 1) }

// Stiff springs and weak grips, so that a few seconds hold many slips. Some springs and links are
// missing, and the legs go both ways, wait, and end in the middle of a slip.
fn random_exhibit(seed: u32) -> Exhibit {
  var rng = random.new(seed), blocks = List<Settings>(), actions = List<Action>(), crank = 0
  for _ in 0..between(edit rng, 1, 7) {
    blocks.push(Settings {
      mass: between(edit rng, 100, 400),
      spring: if rng.below(6) == 0 { 0 } else { between(edit rng, 300, 3000) },
      link: if rng.below(6) == 0 { 0 } else { between(edit rng, 1, 3000) },
      grip: between(edit rng, newton / 2, 3 * newton),
      sliding: between(edit rng, 10, 99),
    })
  }

  for _ in 0..between(edit rng, 1, 4) {
    if rng.below(4) > 0 { crank += between(edit rng, -4 * millimetre, 8 * millimetre) }
    longest = if rng.below(4) == 0 { 20 } else { 3 * second }
    actions.push(:leg(crank, between(edit rng, 1, longest)))
    if rng.below(3) == 0 { actions.push(:rebuild) }
  }

  var towers = List<Design>()
  for i in 0..rng.below(3) {
    towers.push(Design {
      name: "T{i}",
      block: rng.below(blocks.size),
      period: between(edit rng, 50, 400),
      damping: between(edit rng, 5, 60),
      limit: between(edit rng, 200, 4 * millimetre),
    })
  }

  pens = List.filled_by(rng.below(3), _ => Size(rng.below(blocks.size)))
  Exhibit { blocks, towers, pens, drum_turn: between(edit rng, second, 9 * second), actions }
}

test "skipping gives exactly what stepping through every tick does" (seed: u32) {
  exhibit = random_exhibit(seed)
  expect run(exhibit) == model.run(exhibit)
}

test "the random exhibits have slips and falls of every kind to compare" {
  outcomes = List.filled_by(30, seed => run(random_exhibit(u32(seed))))
  expect outcomes.any(outcome => outcome.falls.size > outcome.towers.size)
  expect outcomes.any(
    outcome => outcome.falls.is_empty() and outcome.towers.any(tower => tower.widest_sway > 0)
  )

  slips = outcomes.flat_map(outcome => outcome.slips)
  expect slips.size > 100
  expect slips.any(slip => slip.movements.size == 1) and slips.any(slip => slip.movements.size > 4)
  expect slips.any(slip => slip.movements.any(movement => movement.distance < 0))
}

type Ending = finished(Outcome) | stopped(Stop)

// Returns how the run ends, once it has checked that the model's ends in the same way.
fn checked_ending(exhibit: Exhibit, capacity: Size = max_slips) -> Ending {
  skipped = Ending.finished(run(exhibit, capacity)) catch stop { Ending.stopped(stop) }
  stepped = Ending.finished(model.run(exhibit, capacity)) catch stop { Ending.stopped(stop) }
  expect skipped == stepped
  skipped
}

test "skipping agrees with stepping on drawn exhibits, whatever their settings" (seed: u32) {
  _ = checked_ending(drawn.exhibit(seed))
}

test "the drawn exhibits reach the ends of the ranges, with slips to compare" {
  exhibits = List.filled_by(100, seed => drawn.exhibit(u32(seed)))
  expect exhibits.any(exhibit => exhibit.actions.is_empty())

  slipping = exhibits.filter(exhibit => run(exhibit).slips.size > 1)
  expect slipping.size > 25
  blocks = slipping.flat_map(exhibit => exhibit.blocks)
  expect blocks.has(Settings {}) and blocks.any(block => block.mass == 10_000)
  expect blocks.any(block => 0 < block.spring < 10) and blocks.any(block => block.spring == 10_000)
  expect slipping.any(
    exhibit => exhibit.towers.any(tower => tower.period > 2000 and tower.damping < 5)
  )
}

// This was one of the drawn exhibits. The row is loosely sprung and is jerked by kilometres, so its
// heavy block passes 10,000 N s.
test "a run is wrecked where stepping through every tick would be" {
  light = Settings { mass: 100, spring: 1, link: 0, grip: 1000 * newton }
  exhibit = Exhibit {
    blocks: [
      Settings { ..light, mass: 6602, link: 8596 },
      light,
      Settings { ..light, sliding: 88 },
    ],
    actions: [
      :leg(2_596_677_054, 8),
      :leg(5_567_228_568, 70),
      :leg(5_457_550_818, 49),
      :leg(4_936_640_996, 1),
    ],
  }

  expect model.run(exhibit) fails Stop { reason: :wrecked(:too_fast), .. }
  expect run(exhibit) fails Stop { reason: :wrecked(:too_fast), .. }
}

test "a run is stopped at whichever slip is one too many, and is whole if there's none" (
  seed: u32,
) {
  exhibit = random_exhibit(seed)
  whole = run(exhibit)
  expect run(exhibit, whole.slips.size) == whole
  if whole.slips.is_empty() { return }

  capacity = Size(Int(seed) % whole.slips.size)
  onset = whole.slips[capacity].onset
  expect checked_ending(exhibit, capacity) is :stopped(stop)
    and stop.tick == onset.tick
    and stop.reason == :catalog_full(capacity, onset.crank)
}

// The slips are 10 s apart, and the mast sways for minutes after each. So the drum never stops,
// and each skip ends in the middle of a swing. With the lower limit, the swings build up until the
// mast falls in the quiet between two slips.
test "a tall, lightly damped tower is still swaying when the next slip begins" {
  limit = each(metre, 100 * millimetre)
  mast = Design { name: "Mast", block: 0, period: 5 * second, damping: 1, limit }
  actions: List<Action> = [:leg(240 * millimetre, 60 * second), :rebuild, :leg(0, 60 * second)]
  exhibit = Exhibit { blocks: [Settings {}], towers: [mast], pens: [0], actions }
  outcome = run(exhibit)
  expect outcome == model.run(exhibit)
  expect outcome.slips.size == 9  // They are 41 mm apart: five from 67 mm, and four from 139 mm.
  if limit == metre {
    expect outcome.towers[0].widest_sway > 2 * outcome.slips[0].movements[0].distance
  } else {
    expect outcome.slips.all(slip => not (0 <= outcome.falls[0].tick - slip.onset.tick < second))
  }
}

const lone = Settings { spring: 100, grip: 4 * newton, sliding: 75 }

test "a crank that stops at the very limit of a grip leaves the block stuck" {
  held = run(Exhibit { blocks: [lone], actions: [:leg(40_000, year), :leg(40_000, year)] })
  expect held == Outcome { slips: [], offsets: [0], crank: 40_000, ticks: 2 * year }
}

test "a script with no crank or wait takes no time" {
  actions = each(List<Action>(), [:rebuild])
  expect run(Exhibit { blocks: [lone], actions })
    == Outcome { slips: [], offsets: [0], crank: 0, ticks: 0 }
}

test "a slip that begins in the script's last tick is finished and cataloged" {
  outcome = run(Exhibit { blocks: [lone], actions: [:leg(40_001, year)] })
  expect outcome.slips.map(slip => slip.onset) == [Onset { tick: year, crank: 40_001, block: 0 }]
  expect outcome.offsets == [20_002]
}

test "a slip too many in a stroke's last tick is blamed on that stroke, and not the next" {
  actions: List<Action> = [:leg(-40_000, year), :rebuild, :leg(-40_001, year), :leg(0, 1)]
  stop = Stop { reason: :catalog_full(0, -40_001), tick: 2 * year, stroke: 2 }
  expect run(Exhibit { blocks: [lone], actions }, 0) fails Stop(found) and found == stop
  expect stop.reason.message() == "the catalog is full at 0 slips, with the crank at -40.001 mm"
}

// The crank doesn't move during so slow a slip, so each is the same, and comes on an exact tick.
test "slips over a million years come exactly on time" {
  outcome = run(Exhibit { blocks: [lone], actions: [:leg(metre, 1_000_000 * year)] })
  expect outcome.slips.size == 48
  for i, slip in outcome.slips { expect slip.onset.tick == (40_001 + i * 20_002) * year }
}

test "the liveliest blocks come to rest" {
  lively = Settings { mass: 100, spring: 10_000, link: 10_000, grip: newton / 2, sliding: 10 }
  blocks = [lively, Settings { ..lively, spring: 0 }, lively, Settings { ..lively, mass: 10_000 }]
  exhibit = Exhibit { blocks, actions: [:leg(each(51, 300, 2000), 1)] }
  expect run(exhibit) == model.run(exhibit)
}

// The slip takes 0.22 s, which shakes a tower of 0.4 s far harder than one of 0.05 s.
test "a slip fells the tower that's in tune with it, and only shakes those on its own block" {
  towers = [
    Design { name: "Tuned", block: 0, period: 400, limit: 10 * millimetre },
    Design { name: "Squat", block: 0, period: 50, limit: 10 * millimetre },
    Design { name: "Far", block: 1, period: 400, limit: min_limit },
  ]
  blocks = [lone, Settings { grip: 100 * newton }].map(block => Settings { ..block, link: 0 })
  outcome = run(Exhibit { blocks, towers: copy towers[..], actions: [:leg(50 * millimetre, year)] })
  expect outcome.towers.map(tower => tower.is_standing) == [false, true, true]
  expect outcome.towers[1].widest_sway > 0 and outcome.towers[2].widest_sway == 0
}

// Loose links and a brisk crank, so that a tower is often still swinging when another block slips.
// The strokes are short, so some towers are rebuilt in the middle of a slip.
fn busy_exhibit(seed: u32) -> Exhibit {
  var rng = random.new(seed), actions = List<Action>()
  blocks = List.filled_by(4, _ => Settings {
    link: between(edit rng, 0, 20),
    grip: between(edit rng, 2 * newton, 5 * newton),
  })

  towers = List.filled_by(8, i => Design {
    name: "T{i}",
    block: i % blocks.size,
    period: between(edit rng, 300, 1200),
    damping: between(edit rng, 5, 10),
    limit: between(edit rng, 10 * millimetre, 40 * millimetre),
  })

  for i in 1..=8 {
    actions.extend([:leg(i * 25 * millimetre, second), :rebuild])
  }

  Exhibit { blocks, towers, actions }
}

test "a fall is blamed on the last slip to have shaken its tower" (seed: u32) {
  exhibit = busy_exhibit(seed)
  expect run(exhibit).falls == model.run(exhibit).falls
}

test "the busy exhibits have falls that come after a later slip has begun" {
  outcomes = List.filled_by(30, seed => model.run(busy_exhibit(u32(seed))))
  overtaken = outcomes.count(
    outcome => outcome.falls.any(
      fall => outcome.slips.get(fall.slip) is some(next) and next.onset.tick <= fall.tick
    )
  )
  expect overtaken > 5
}

test "the drum stands still through the quiet, however long that is" {
  papers = [1000 * second, 1000 * year].map(quiet => {
    actions: List<Action> = [:leg(40_000, year), :leg(40_001, 1), :leg(40_001, quiet)]
    run(Exhibit { blocks: [lone], pens: [0], actions }).paper
  })

  expect papers[0] == papers[1] and papers[0].slip_dots == [0]
  expect 10 < papers[0].traces[0].size < 128 and papers[0].traces[0][0].low < 0
}

const talk: Str = embed "../examples/talk.quake"

test "the talk's three minutes are the same when every tick is stepped" {
  exhibit = script.parse(talk)
  expect run(exhibit) == model.run(exhibit)
}
