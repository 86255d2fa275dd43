// A damped weight on a springy stalk, which sways when the block under it moves. Toy towers and
// seismographs are both made of one.
import ./block { Block, speed_bits }

// In ticks. The shortest still takes many ticks to swing, and the longest still has a precise
// stiffness.
pub const min_period = 50
pub const max_period = 5000
pub type Period = Int where min_period <= it <= max_period

// A percentage of critical damping. With none, a pendulum would never stop.
pub type Damping = Int where 1 <= it <= 100

// Lengths are in 2^-20 µm, and rates are in 2^-32 a tick.
const length_bits = 20
const rate_bits = 32
const full_turn = 26_986_075_409  // 2 pi, as a rate
type Rate = Int where 0 <= it < 1 << rate_bits

// Its joints are a little stiff, and stop a swing of less than this many micrometres. That brings
// it to an exact rest, after which time can be skipped.
const least_swing = 100

pub type Pendulum {
  stiffness: Rate,
  drag: Rate,
  least_speed: Int where it > 0,

  // The weight's place and speed are measured from its block.
  lean: Int = 0,
  speed: Int = 0,
  block_speed: Int = 0,
}

pub fn Pendulum.new(period: Period, damping: Damping) -> Pendulum {
  claim result.is_still()

  frequency = full_turn / period
  Pendulum {
    stiffness: (frequency * frequency) >> rate_bits,
    drag: 2 * damping * frequency / 100,
    least_speed: (frequency * least_swing) >> (rate_bits - length_bits),
  }
}

pub fn Pendulum.is_still(self) -> Bool { @lean == 0 and @speed == 0 and @block_speed == 0 }

// How far the weight is ahead of its block, in micrometres.
pub fn Pendulum.sway(self) -> Int { @lean / (1 << length_bits) }

// A block's speed, in the pendulum's own units.
fn speed_of(block: Block) -> Int { block.speed() >> (speed_bits - length_bits) }

// Stands it upright, and moving with its block.
pub fn Pendulum.steady(edit self, block: Block) {
  @lean = 0
  @speed = 0
  @block_speed = speed_of(block)
}

pub inline fn Pendulum.tick(edit self, block: Block) {
  // Nothing shakes unless its block slips.
  claim if (old self).is_still() and block.is_stuck() { self == old self }

  jolt = speed_of(block) - @block_speed
  pull = i128(@stiffness) * i128(@lean) + i128(@drag) * i128(@speed)
  @block_speed += jolt
  @speed -= Int(pull >> rate_bits) + jolt
  @lean += @speed

  is_slight = @lean.abs() < least_swing << length_bits and @speed.abs() < @least_speed
  if is_slight and block.is_stuck() { @steady(block) }
}

// Returns it after a tick. Claims use this, as they can't edit, and to them it's none on overflow.
pub fn Pendulum.ticked(self, block: Block) -> Pendulum? {
  var next = self
  next.tick(block)
  next
}
