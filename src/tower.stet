// A toy tower that stands on a block, sways with it, and falls if it sways too far.
import ./block { Block }
import ./pendulum { Damping, Pendulum, Period }
import ./units { metre, millimetre }

pub const max_limit = metre

// What the user chooses for a tower.
pub data Design {
  name: Text,
  block: Size,
  period: Period = 400,
  damping: Damping = 10,
  limit: Int where 1 <= it <= max_limit = 30 * millimetre,  // it falls if it sways further
}

pub type Tower {
  pub readonly design: Design,
  pub readonly is_standing: Bool = true,
  pub readonly widest_sway: Int where it >= 0 = 0,
  pendulum: Pendulum,
}

pub fn Tower.new(design: Design) -> Tower {
  Tower { design, pendulum: Pendulum.new(design.period, design.damping) }
}

pub fn Tower.is_still(self) -> Bool { not @is_standing or @pendulum.is_still() }

pub fn Tower.sway(self) -> Int { @pendulum.sway() }

// Returns whether it fell in this tick.
pub inline fn Tower.tick(edit self, ground: Block) -> Bool {
  // No tower sways or falls unless its block slips.
  claim if (old self).is_still() and ground.is_stuck() { not result and self == old self }

  if not @is_standing { return false }
  @pendulum.tick(ground)
  sway = @sway().abs()
  @widest_sway = max(@widest_sway, sway)
  @is_standing = sway <= @design.limit
  not @is_standing
}

// Stands it up again, if it has fallen.
pub fn Tower.rebuild(edit self, ground: Block) {
  if @is_standing { return }
  @is_standing = true
  @pendulum.steady(ground)
}
