// What the user has set up, and what they want the crank to do. Blocks are counted from 0 here, and
// from 1 in everything that the user reads or writes.
import ./block { Settings }
import ./tower { Design }
import ./units { Position, Ticks }

pub type StrokeTicks = Ticks where it > 0

// A wait is a turn to where the crank already is.
pub type Action = turn(to: Position, duration: StrokeTicks) | rebuild

pub data Exhibit { blocks: List<Settings>, towers: List<Design> = [], actions: List<Action> = [] }
