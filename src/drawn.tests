// Draws exhibits from the whole of each setting's range, for the tests of several modules.
import random
import ./block { Settings }
import ./drum
import ./exhibit { Action, Exhibit }
import ./ground
import ./pendulum
import ./tower { Design }
import ./trench { Trench, max_resolution }
import ./units { second }

// Often returns one of the ends. Otherwise each order of magnitude is as likely as the next.
fn amount(edit rng: random.Rng, low: Int, high: Int) -> Int {
  match rng.below(8) {
    0 => low
    1 => high
    else => low + F64(high - low + 1).pow(rng.float()).to_int_clamped(0, high - low)
  }
}

// Draws each setting anew, or keeps the usual one.
fn variation(edit rng: random.Rng, usual: Settings) -> Settings {
  var settings = usual
  if rng.below(2) == 0 {
    settings.mass = amount(edit rng, block.min_mass, block.max_mass)
  }

  if rng.below(2) == 0 { settings.spring = amount(edit rng, 0, block.max_stiffness) }
  if rng.below(2) == 0 { settings.link = amount(edit rng, 0, block.max_stiffness) }
  if rng.below(2) == 0 {
    settings.grip = amount(edit rng, block.min_grip, block.max_grip)
  }

  if rng.below(2) == 0 {
    settings.sliding = amount(edit rng, block.min_sliding, block.max_sliding)
  }

  settings
}

fn row(edit rng: random.Rng) -> List<Settings> {
  usual = if rng.below(3) == 0 { Settings {} } else { variation(edit rng, Settings {}) }
  List.filled_by(1 + rng.below(7), _ => if rng.below(2) == 0 {
    usual
  } else {
    variation(edit rng, usual)
  })
}

// How far the crank goes before the first block slips. Strokes are a few times this long, so that
// any row has some slips, and few enough for the plain model to step through.
fn slack(blocks: [Settings]) -> Int {
  blocks.map(block => block.grip / max(block.spring, 1)).min() else panic("a row isn't empty")
}

// The fastest rate is 1000 km a year, or 32 mm a second.
fn ground_action(edit rng: random.Rng) -> Action {
  if rng.below(3) == 0 { return :erode(amount(edit rng, 1, ground.max_height)) }
  :sediment(amount(edit rng, 0, ground.max_height))
}

fn actions(edit rng: random.Rng, slack: Int) -> List<Action> {
  var drawn = List<Action>(), crank = 0
  for _ in 0..rng.below(7) {
    if rng.below(4) == 0 {
      drawn.push(:rebuild)
      continue
    }

    if rng.below(4) > 0 { crank += rng.below(5 * slack) - 2 * slack }
    crank = crank.clamp(-units.track_length, units.track_length)
    drawn.push(:leg(crank, amount(edit rng, 1, 20 * second)))
  }

  for _ in 0..rng.below(5) {
    drawn.insert(rng.below(drawn.size + 1), ground_action(edit rng))
  }

  drawn
}

pub fn exhibit(seed: u32) -> Exhibit {
  var rng = random.new(seed)
  blocks = row(edit rng)
  Exhibit {
    blocks,
    towers: List.filled_by(rng.below(4), i => Design {
      name: "T{i}",
      block: rng.below(blocks.size),
      period: amount(edit rng, pendulum.min_period, pendulum.max_period),
      damping: amount(edit rng, 1, 100),
      limit: amount(edit rng, tower.min_limit, tower.max_limit),
    }),
    pens: List.filled_by(rng.below(3), _ => Size(rng.below(blocks.size))),
    trenches: List.filled_by(rng.below(3), _ => Trench {
      block: rng.below(blocks.size),
      thinnest_bed: amount(edit rng, 0, max_resolution),
      sees: amount(edit rng, 0, max_resolution),
    }),
    drum_turn: amount(edit rng, drum.min_turn, drum.max_turn),
    actions: actions(edit rng, slack(blocks)),
  }
}
