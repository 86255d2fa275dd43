// The ground, which sediment raises and erosion lowers. It's the same at every trench.
part proofs/ground

import ./exhibit { Action }
import ./stepping { time_after }
import ./units { Ticks, metre, year }

pub const max_height = 1_000_000 * metre

// In micrometres a year. Every unit of time divides a year, so any speed is a whole number of them.
pub type Rate = i128 where 0 <= it <= max_grains

// A grain is what 1 µm a year lays down in a tick, so a height in grains is never rounded.
type Grains = i128 where 0 <= it <= max_grains
const grains_per_micrometre = year
const max_grains = i128(max_height) * grains_per_micrometre

pub type Micrometres = Int where 0 <= it <= max_height

pub data Ground { height: Grains = 0, rate: Rate = 0 }

// Returns none if the action would take the ground too high.
pub fn Ground.after(self, action: Action) -> Ground? {
  match action {
    :leg(_, duration) => @raised_for(duration)
    :rebuild => self
    :sediment(rate) => Ground { ..self, rate }
    :erode(depth) => Ground {
      ..self,
      height: max(@height - i128(depth) * grains_per_micrometre, 0),
    }
  }
}

fn Ground.raised_for(self, ticks: Ticks) -> Ground? {
  // The fastest rate times the longest wait wouldn't fit in an i128.
  if ticks > 0 and @rate > (max_grains - @height) / ticks { return none }
  Ground { ..self, height: @height + @rate * ticks }
}

fn micrometres(height: Grains) -> Micrometres { Int(height / grains_per_micrometre) }

// What's left of the ground's history when the script ends.
pub data Strata {
  end: Ticks,
  surface: Micrometres,
  levels: List<Micrometres>,  // for each tick that was asked about
}

// A tick's level is the lowest that the ground stands from then on. No tick may be past the
// script's end, which is the latest that a slip can begin.
pub fn strata(actions: [Action], ticks: [Int]) -> Strata {
  claim result.end == time_after(actions, actions.size)
  claim result.surface == height_after(actions, actions.size) / year
  claim result.levels.size == ticks.size
  claim every i, tick in ticks { is_level(actions, tick, result.levels[i]) }

  stages = stages_of(actions)
  lows = lows_of(stages)
  script: ProofOnly<[Action]> = proof_only(actions)
  last = stages[stages.size - 1]
  Strata {
    end: last.tick,
    surface: micrometres(last.ground.height),
    levels: ticks.map(tick => level_at(script, stages, lows, tick)),
  }
}

// The ground between two actions.
data Stage { tick: Ticks, ground: Ground }

// Returns the stage at the start, and the one after each action.
fn stages_of(actions: [Action]) -> List<Stage> {
  claim are_stages(result, actions, actions.size)

  var stage = Stage { tick: 0, ground: Ground {} }
  var stages: List<Stage> = [stage]
  for i, action in actions {
    invariant are_stages(stages, actions, i) and stage == stages[i]

    stage.ground = stage.ground.after(action) else panic("such a script is refused")
    if action is :leg(_, duration) { stage.tick += duration }
    stages.push(stage)
  }

  stages
}

// Returns the least height from each stage on.
fn lows_of(stages: [Stage]) -> List<Grains> {
  claim are_lows(result, stages)

  var lows = stages.map(stage => stage.ground.height)
  for i in reverse 1..lows.size { lows[i - 1] = min(lows[i - 1], lows[i]) }
  lows
}

// The ground only rises between stages, so it's lowest in this tick or at a later stage.
fn level_at(
  actions: ProofOnly<[Action]>,
  stages: [Stage],
  lows: [Grains],
  tick: Int,
) -> Micrometres {
  proved require are_stages(stages, actions, actions.size) and are_lows(lows, stages)
  require 0 <= tick <= stages[stages.size - 1].tick
  claim is_level(actions, tick, result)

  next = stages.partition_point(stage => stage.tick <= tick)
  stage = stages[next - 1]
  height = stage.ground.height + stage.ground.rate * (tick - stage.tick)
  level = micrometres(if next < stages.size { min(height, lows[next]) } else { height })
  proof level_is_lowest(actions, stages, lows, next - 1, tick, level)
  level
}

// The rate of sediment after the script's first `count` actions.
pub spec fn rate_after(actions: [Action], count: Int) -> Int {
  claim result >= 0

  if count <= 0 or count > actions.size { return 0 }
  if actions[count - 1] is :sediment(rate) { rate } else { rate_after(actions, count - 1) }
}

// The height that those actions leave, in grains.
pub spec fn height_after(actions: [Action], count: Int) -> Int {
  claim result >= 0

  if count <= 0 or count > actions.size { return 0 }
  before = height_after(actions, count - 1)
  match actions[count - 1] {
    :leg(_, duration) => before + rate_after(actions, count - 1) * duration
    :erode(depth) => max(before - depth * year, 0)
    :rebuild | :sediment(_) => before
  }
}

// The height in whole micrometres, in a tick when just `count` actions have ended. It's none if
// there's no such moment. One tick can have several, since erosion takes no time.
spec fn height_at(actions: [Action], count: Int, tick: Int) -> Int? {
  elapsed = tick - time_after(actions, count)
  if elapsed < 0 or (elapsed > 0 and tick >= time_after(actions, count + 1)) { return none }
  (height_after(actions, count) + rate_after(actions, count) * elapsed) / year
}

// Whether the ground stands at that level at some moment from that tick on, and never lower.
spec fn is_level(actions: [Action], tick: Int, level: Int) -> Bool {
  end = time_after(actions, actions.size)
  (any count in 0..=actions.size {
    any later in tick..=end { height_at(actions, count, later) == level }
  })
    and every count in 0..=actions.size {
      every later in tick..=end {
        if height_at(actions, count, later) is some(height) { height >= level }
      }
    }
}
