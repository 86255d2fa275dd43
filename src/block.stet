// A block: how friction holds it, how it slides once it has broken loose, and how its link pulls.
import ./units { Position, Span, nowhere, second, track_length, whole_track }

pub const newton = 1_000_000

// The lightest block on the stiffest springs takes 9 ticks to swing, so a tick is short enough to
// be stable.
pub const min_mass = 100
pub const max_mass = 10_000
pub const max_stiffness = 10_000
pub type Mass = Int where min_mass <= it <= max_mass
pub type Stiffness = Int where 0 <= it <= max_stiffness

// The least friction is more than the springs can change by when an offset is rounded to 1 µm, so
// rounding can't keep a block moving.
pub const min_grip = newton / 2
pub const max_grip = 1000 * newton
pub const min_sliding = 10
pub const max_sliding = 99
pub type Grip = Int where min_grip <= it <= max_grip
pub type SlidingPercent = Int where min_sliding <= it <= max_sliding

pub const max_pull = max_stiffness * 2 * track_length
pub type Pull = Int where -2 * max_pull <= it <= 2 * max_pull
pub type Load = Int where -3 * max_pull <= it <= 3 * max_pull

// In µN ms. This is 10,000 N s, or the heaviest block at 1 km/s.
type Momentum = Int where -10_000_000_000_000 <= it <= 10_000_000_000_000

// Speeds are in 2^-36 µm a tick, which saves a division in each tick.
pub const speed_bits = 36
const whole_micrometre = 1 << speed_bits

// What the user chooses for a block.
pub data Settings {
  mass: Mass = 500,
  spring: Stiffness = 60,  // to the crank's bar
  link: Stiffness = 120,   // to the next block, if there is one
  grip: Grip = 4 * newton,
  sliding: SlidingPercent = 70,  // the friction while it slides, as a share of its grip
}

// A block went faster than the arithmetic can follow, or ran off the end of the track.
pub type Wreck = too_fast | off_track

pub type Block {
  pub readonly spring: Stiffness,
  pub readonly link: Stiffness,
  pub readonly grip: Grip,
  friction: Int where 0 <= it <= max_grip,
  speed_per_momentum: Int where 0 <= it <= whole_micrometre / (1000 * min_mass),
  pub readonly offset: Position = 0,
  pub readonly momentum: Momentum = 0,

  // The part of a micrometre that it has slid past `offset`. It starts each slide at a half, so
  // that offsets round to the nearest.
  fraction: Int where 0 <= it < whole_micrometre = whole_micrometre / 2,
}
  claim @friction <= @grip

pub fn Block.new(settings: Settings) -> Block {
  claim result.is_stuck() and result.offset == 0
  claim result.spring == settings.spring and result.link == settings.link
  claim result.grip == settings.grip

  Block {
    spring: settings.spring,
    link: settings.link,
    grip: settings.grip,
    friction: settings.grip * settings.sliding / 100,
    speed_per_momentum: whole_micrometre / (1000 * settings.mass),
  }
}

pub fn Block.is_stuck(self) -> Bool { @momentum == 0 }

pub fn Block.speed(self) -> Int { @momentum * @speed_per_momentum }

// Returns the crank positions at which its grip holds, while its links pull it as given.
pub fn Block.holding_span(self, links: Pull) -> Span {
  claim every crank: Position {
    result.has(crank) == (-@grip <= @spring * (crank - @offset) + links <= @grip)
  }

  if @spring == 0 {
    holds = -@grip <= links <= @grip
    return if holds { whole_track } else { nowhere }
  }

  Span {
    low: @offset - (@grip + links).floor_div(@spring),
    high: @offset + (@grip - links).floor_div(@spring),
  }
}

// Runs one tick under a load. Returns false if the block was stuck and stayed so.
pub inline fn Block.tick(edit self, load: Load) -> Bool {
  claim @spring == old @spring and @link == old @link and @grip == old @grip

  // A stuck block moves only when its load exceeds its grip...
  claim if (old self).is_stuck() and load.abs() <= @grip {
    succeeds and not result and self == old self
  }

  // ...and then it breaks loose, the way that it's pulled.
  claim if succeeds and (old self).is_stuck() and load.abs() > @grip {
    result and @momentum.sign() == load.sign()
  }

  claim if succeeds and not (old self).is_stuck() { result }
  claim if succeeds and @is_stuck() { @offset == old @offset }

  // It's too fast exactly when its momentum passes 10,000 N s...
  claim (fails Wreck.too_fast)
    == ((old @momentum + load).abs() - @friction > 10_000 * newton * second)

  // ...and it's only off the track if this tick's slide takes it past the end.
  claim if fails Wreck.off_track {
    (old @offset * whole_micrometre + @speed()).abs() > (track_length - 1) * whole_micrometre
  }

  can_hold = -@grip <= load <= @grip
  if @is_stuck() and can_hold { return false }
  pushed = @momentum + load
  momentum = pushed - pushed.clamp(-@friction, @friction)

  // Where it would turn around, it sticks only if its grip can hold it. To pause an overloaded
  // block there, even for a tick, would add energy at every swing.
  if momentum == 0 or (can_hold and (momentum > 0) != (@momentum > 0)) {
    @momentum = 0
    @fraction = whole_micrometre / 2
    return true
  }

  @momentum = Momentum.of(momentum) else fail Wreck.too_fast
  slid = @fraction + @speed()
  @offset = Position.of(@offset + (slid >> speed_bits)) else fail Wreck.off_track
  @fraction = slid & (whole_micrometre - 1)
  true
}

// Returns the block after a tick, or none if that wrecks it. Claims use this, as they can't edit.
pub fn Block.ticked(self, load: Load) -> Block? {
  claim if @is_stuck() and load.abs() <= @grip { result == self }

  var next = self
  _ = next.tick(load) catch _ { return none }
  next
}

// Returns how a tick wrecks it, if it does. This is for claims too.
pub fn Block.wreck(self, load: Load) -> Wreck? {
  claim (result is none) == (@ticked(load) is not none)

  var next = self
  _ = next.tick(load) catch wreck { return wreck }
  none
}

// The pull in the link from block i to the next. There's no link beyond either end of the row.
pub fn tension(blocks: [Block], i: Int) -> Int {
  if i < 0 or i >= blocks.size - 1 { return 0 }
  blocks[i].link * (blocks[i + 1].offset - blocks[i].offset)
}
