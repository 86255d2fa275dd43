// The ground, which sediment raises and erosion lowers. It's the same at every trench.
import ./exhibit { Action }
import ./units { Ticks, metre, year }

pub const max_height = 1_000_000 * metre

// In micrometres a year. Every unit of time divides a year, so any speed is a whole number of them.
pub type Rate = i128 where 0 <= it <= max_grains

// A grain is what 1 µm a year lays down in a tick, so a height in grains is never rounded.
type Grains = i128 where 0 <= it <= max_grains
const grains_per_micrometre = year
const max_grains = i128(max_height) * grains_per_micrometre

pub type Micrometres = Int where 0 <= it <= max_height

pub data Ground { height: Grains = 0, rate: Rate = 0 }

// Returns none if the action would take the ground too high.
pub fn Ground.after(self, action: Action) -> Ground? {
  match action {
    :turn(_, duration) => @raised_for(duration)
    :rebuild => self
    :sediment(rate) => Ground { ..self, rate }
    :erode(depth) => Ground {
      ..self,
      height: max(@height - i128(depth) * grains_per_micrometre, 0),
    }
  }
}

fn Ground.raised_for(self, ticks: Ticks) -> Ground? {
  // The fastest rate times the longest wait wouldn't fit in an i128.
  if ticks > 0 and @rate > (max_grains - @height) / ticks { return none }
  Ground { ..self, height: @height + @rate * ticks }
}
