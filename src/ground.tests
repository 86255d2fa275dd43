import ./units { max_ticks }

test "no fraction of a micrometre is lost between waits" {
  var ground = Ground { rate: 1 }
  for _ in 0..365 {
    ground = ground.after(:leg(0, units.day)) else panic("it's low")
  }

  expect ground.height == grains_per_micrometre
}

test "erosion stops at 0, and the sediment goes on" {
  ground = Ground { height: 5 * grains_per_micrometre + 1, rate: 7 }
  expect ground.after(:erode(5)) == Ground { height: 1, rate: 7 }
  expect ground.after(:erode(each(6, max_height))) == Ground { height: 0, rate: 7 }
}

test "the ground may reach its limit, and not a grain more" {
  ground = Ground { height: max_grains - 6, rate: 2 }
  expect ground.after(:leg(0, 3))?.height == max_grains
  expect Ground { ..ground, height: max_grains - 5 }.after(:leg(0, 3)) is none
  expect Ground { rate: max_grains }.after(:leg(0, max_ticks)) is none
}

const millimetre_a_tick = 1000 * year

test "erosion brings the levels above it down, and leaves those below" {
  actions: List<Action> = [
    :sediment(millimetre_a_tick),
    :leg(0, 10),
    :erode(4500),
    :leg(0, 2),
    :sediment(0),
    :leg(0, 8),
  ]
  expect strata(actions, [0, 5, 6, 10, 11, 12, 20])
    == Strata { end: 20, surface: 7500, levels: [0, 5000, 5500, 5500, 6500, 7500, 7500] }
}

test "erosion after the last tick still counts" {
  expect strata([:sediment(millimetre_a_tick), :leg(0, 3), :erode(1)], [2, 3])
    == Strata { end: 3, surface: 2999, levels: [2000, 2999] }
}

test "a level is rounded down, however long the script" {
  expect strata([:sediment(10_000), :leg(0, max_ticks)], [max_ticks - 1])
    == Strata { end: max_ticks, surface: max_height, levels: [max_height - 1] }
}

// With so few values, erosion often reaches 0 or an earlier height exactly.
type Few = Int where 0 <= it <= 7
type Step = wait(Few) | lay(thirds: Few) | wear(Few)

test "levels agree with noting the height in every tick" (steps: List<Step>) {
  // The heights are in thirds of a micrometre, and each tick has the lowest that it has seen since.
  var actions = List<Action>(), lowest: List<Int> = [0], height = 0, rate = 0
  for step in steps {
    match step {
      :wait(ticks) => {
        actions.push(:leg(0, ticks + 1))
        for _ in 0..=ticks {
          height += rate
          lowest.push(height)
        }
      }
      :lay(thirds) => {
        actions.push(:sediment(thirds * year / 3))
        rate = thirds
      }
      :wear(depth) => {
        actions.push(:erode(depth))
        height = max(height - 3 * depth, 0)
        for edit low in lowest { low = min(low, height) }
      }
    }
  }

  found = strata(actions, List.filled_by(lowest.size, tick => tick))
  expect found.end == lowest.size - 1 and found.surface == height / 3
  expect found.levels.map(level => Int(level)) == lowest.map(low => low / 3)
}
