// The ground, which sediment raises and erosion lowers. It's the same at every trench.
import ./exhibit { Action }
import ./units { Ticks, metre, year }

pub const max_height = 1_000_000 * metre

// In micrometres a year. Every unit of time divides a year, so any speed is a whole number of them.
pub type Rate = i128 where 0 <= it <= max_grains

// A grain is what 1 µm a year lays down in a tick, so a height in grains is never rounded.
type Grains = i128 where 0 <= it <= max_grains
const grains_per_micrometre = year
const max_grains = i128(max_height) * grains_per_micrometre

pub type Micrometres = Int where 0 <= it <= max_height

pub data Ground { height: Grains = 0, rate: Rate = 0 }

// Returns none if the action would take the ground too high.
pub fn Ground.after(self, action: Action) -> Ground? {
  match action {
    :turn(_, duration) => @raised_for(duration)
    :rebuild => self
    :sediment(rate) => Ground { ..self, rate }
    :erode(depth) => Ground {
      ..self,
      height: max(@height - i128(depth) * grains_per_micrometre, 0),
    }
  }
}

fn Ground.raised_for(self, ticks: Ticks) -> Ground? {
  // The fastest rate times the longest wait wouldn't fit in an i128.
  if ticks > 0 and @rate > (max_grains - @height) / ticks { return none }
  Ground { ..self, height: @height + @rate * ticks }
}

fn micrometres(height: Grains) -> Micrometres { Int(height / grains_per_micrometre) }

// What's left of the ground's history when the script ends.
pub data Strata {
  end: Ticks,
  surface: Micrometres,
  levels: List<Micrometres>,  // for each tick that was asked about
}

// A tick's level is the lowest that the ground stands from then on.
pub fn strata(actions: [Action], ticks: [Int]) -> Strata {
  stages = stages_of(actions)
  lows = lows_of(stages)
  last = stages[stages.size - 1]
  Strata {
    end: last.tick,
    surface: micrometres(last.ground.height),
    levels: ticks.map(tick => level_at(stages, lows, tick)),
  }
}

// The ground between two actions.
data Stage { tick: Ticks, ground: Ground }

// Returns the stage at the start, and the one after each action.
fn stages_of(actions: [Action]) -> List<Stage> {
  var stage = Stage { tick: 0, ground: Ground {} }
  var stages: List<Stage> = [stage]
  for action in actions {
    stage.ground = stage.ground.after(action) else panic("such a script is refused")
    if action is :turn(_, duration) { stage.tick += duration }
    stages.push(stage)
  }

  stages
}

// Returns the least height from each stage on.
fn lows_of(stages: [Stage]) -> List<Grains> {
  var lows = stages.map(stage => stage.ground.height)
  for i in reverse 1..lows.size { lows[i - 1] = min(lows[i - 1], lows[i]) }
  lows
}

// The ground only rises between stages, so it's lowest in this tick or at a later stage.
fn level_at(stages: [Stage], lows: [Grains], tick: Int) -> Micrometres {
  next = stages.partition_point(stage => stage.tick <= tick)
  if next == stages.size { return micrometres(lows[next - 1]) }
  stage = stages[next - 1]
  height = stage.ground.height + stage.ground.rate * (tick - stage.tick)
  micrometres(min(height, lows[next]))
}
