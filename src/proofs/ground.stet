// Why the stages and their lows give each tick's level.
part of ground

spec fn are_stages(stages: [Stage], actions: [Action], count: Int) -> Bool {
  stages.size == count + 1 and every i, stage in stages {
    stage.tick == time_after(actions, i)
      and stage.ground.height == height_after(actions, i)
      and stage.ground.rate == rate_after(actions, i)
  }
}

spec fn are_lows(lows: [Grains], stages: [Stage]) -> Bool {
  lows.size == stages.size and every i, low in lows {
    height = stages[i].ground.height
    low == if i + 1 < lows.size { min(height, lows[i + 1]) } else { height }
  }
}

proof fn low_is_least(lows: [Grains], stages: [Stage], from: Int) {
  require are_lows(lows, stages), 0 <= from < lows.size
  decreases lows.size - from
  claim every i in from..lows.size { stages[i].ground.height >= lows[from] }
  claim any i in from..lows.size { stages[i].ground.height == lows[from] }

  if from + 1 < lows.size { low_is_least(lows, stages, from + 1) }
}

proof fn time_is_ordered(actions: [Action], earlier: Int, later: Int) {
  require 0 <= earlier <= later <= actions.size
  claim time_after(actions, earlier) <= time_after(actions, later)
}

// Within one tick, the ground can only be eroded.
proof fn only_falls_at_once(actions: [Action], earlier: Int, later: Int) {
  require 0 <= earlier <= later <= actions.size
  require time_after(actions, earlier) == time_after(actions, later)
  claim height_after(actions, later) <= height_after(actions, earlier)

  if earlier < later { only_falls_at_once(actions, earlier, later - 1) }
}

// Whether `count` is all of the actions that have ended by that tick.
spec fn have_ended(actions: [Action], count: Int, tick: Int) -> Bool {
  0 <= count <= actions.size
    and time_after(actions, count) <= tick <= time_after(actions, actions.size)
    and (count == actions.size or tick < time_after(actions, count + 1))
}

// No later moment is below both the height in this tick and those at the later stages.
proof fn never_below(actions: [Action], count: Int, tick: Int, level: Int, other: Int, later: Int) {
  require have_ended(actions, count, tick), 0 <= other <= actions.size, later >= tick
  require height_at(actions, count, tick) is some(now) and now >= level
  require other <= count or height_after(actions, other) / year >= level
  claim if height_at(actions, other, later) is some(height) { height >= level }

  if other < count {
    time_is_ordered(actions, other + 1, count)
    if time_after(actions, other) == time_after(actions, count) {
      only_falls_at_once(actions, other, count)
    }
  }
}

proof fn level_is_lowest(
  actions: [Action],
  stages: [Stage],
  lows: [Grains],
  count: Int,
  tick: Int,
  level: Int,
) {
  require are_stages(stages, actions, actions.size), are_lows(lows, stages)
  require have_ended(actions, count, tick)
  require height_at(actions, count, tick) is some(now)
    and level == if count == actions.size { now } else { min(now, lows[count + 1] / year) }
  claim is_level(actions, tick, level)

  end = time_after(actions, actions.size)
  if count < actions.size { low_is_least(lows, stages, count + 1) }
  prove every i in count + 1..=actions.size {
    tick <= time_after(actions, i) <= end
      and height_at(actions, i, time_after(actions, i)) == stages[i].ground.height / year
      and height_after(actions, i) / year >= level
  }

  prove every other in 0..=actions.size {
    every later in tick..=end {
      if height_at(actions, other, later) is some(height) { height >= level }
    }
  } by {
    never_below(actions, count, tick, level, other, later)
  }
}
