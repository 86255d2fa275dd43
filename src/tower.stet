// A toy tower that stands on a block, sways with it, and falls if it sways too far.
import ./block { Block }
import ./pendulum { Damping, Pendulum, Period }
import ./units { metre, millimetre }

// A swing that stops dead could have reached 0.15 mm, so a limit has to be above that.
pub const min_limit = millimetre / 5
pub const max_limit = metre

// What the user chooses for a tower.
pub data Design {
  name: Text,
  block: Size,
  period: Period = 400,
  damping: Damping = 10,
  limit: Int where min_limit <= it <= max_limit = 30 * millimetre,  // it falls if it sways further
}

pub type Tower {
  pub readonly design: Design,
  pub readonly is_standing: Bool = true,
  pub readonly widest_sway: Int where it >= 0 = 0,

  // The number of the latest slip in which its block has slid, or 0. That's kept up while it's
  // down, as it may be rebuilt in the middle of a slip.
  pub readonly last_slip: Int = 0,
  pendulum: Pendulum,
}

pub fn Tower.new(design: Design) -> Tower {
  claim result.design == design and result.is_standing and result.widest_sway == 0
  claim result.is_still() and result.last_slip == 0

  Tower { design, pendulum: Pendulum.new(design.period, design.damping) }
}

pub fn Tower.is_still(self) -> Bool { not @is_standing or @pendulum.is_still() }

pub fn Tower.sway(self) -> Int { @pendulum.sway() }

// What a tick on its block makes of a tower. It falls as soon as it sways past its limit, and
// then stays as it fell.
pub spec fn Tower.becomes(self, after: Tower, block: Block, slip: Int) -> Bool {
  last_slip = if block.is_stuck() { @last_slip } else { slip }
  if not @is_standing { return after == Tower { ..self, last_slip } }
  sway = after.pendulum.sway().abs()
  after.design == @design
    and after.last_slip == last_slip
    and @pendulum.ticked(block) == after.pendulum
    and after.widest_sway == max(@widest_sway, sway)
    and after.is_standing == (sway <= @design.limit)
}

// `slip` is the number of the latest one to have begun. Returns whether it fell in this tick.
pub inline fn Tower.tick(edit self, block: Block, slip: Int) -> Bool {
  // No tower sways or falls unless its block slips.
  claim if (old self).is_still() and block.is_stuck() { not result and self == old self }

  claim (old self).becomes(self, block, slip)
  claim result == (old @is_standing and not @is_standing)

  if not block.is_stuck() { @last_slip = slip }
  if not @is_standing { return false }
  @pendulum.tick(block)
  sway = @sway().abs()
  @widest_sway = max(@widest_sway, sway)
  @is_standing = sway <= @design.limit
  not @is_standing
}

// Stands it up again, if it has fallen.
pub fn Tower.rebuild(edit self, block: Block) {
  claim @is_standing and @design == old @design and @widest_sway == old @widest_sway
  claim @last_slip == old @last_slip
  claim if old @is_standing { self == old self } else { @sway() == 0 }
  claim if not old @is_standing and block.is_stuck() { @is_still() }

  if @is_standing { return }
  @is_standing = true
  @pendulum.steady(block)
}

// Returns it as `rebuild` leaves it. Claims use this, as they can't edit.
pub fn Tower.rebuilt(self, block: Block) -> Tower {
  var next = self
  next.rebuild(block)
  next
}
