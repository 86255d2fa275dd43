// What the user has set up, and what they want the crank to do. Blocks are counted from 0 here, and
// from 1 in everything that the user reads or writes.
import ./block { Settings }
import ./drum { TurnTicks }
import ./ground { Micrometres, Rate }
import ./tower { Design }
import ./trench { Trench }
import ./units { Position, Ticks, second }

pub type LegTicks = Ticks where it > 0

// A `crank` line and a `wait` line each give a leg, and a wait's ends where the crank already is.
// Only a leg takes any time.
pub type Action =
  | leg(to: Position, duration: LegTicks)
  | rebuild
  | sediment(Rate)
  | erode(depth: Micrometres)

pub data Exhibit {
  blocks: List<Settings>,
  towers: List<Design> = [],
  pens: List<Size> = [],        // the blocks that have a seismograph
  trenches: List<Trench> = [],  // which are dug at the end
  drum_turn: TurnTicks = 6 * second,
  actions: List<Action> = [],
  lines: List<Int> = [],  // the script's line for each action
}

pub fn Exhibit.add_action(edit self, action: Action, line: Int) {
  @actions.push(action)
  @lines.push(line)
}

// Whether each tower, pen and trench is on a block that's in the row.
pub spec fn Exhibit.is_placed(self) -> Bool {
  (every design in @towers { design.block < @blocks.size })
    and (every block in @pens { block < @blocks.size })
    and every trench in @trenches { trench.block < @blocks.size }
}
