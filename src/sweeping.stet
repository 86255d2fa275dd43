// Moves the blocks that are awake through one tick.
import ./block { Block, Wreck, tension }
import ./row_stepping { holds, link_pull, stepped_block, wreck_of, wrecks, wrecks_by }
import ./units { Position }
import ./waking { Run, are_apart, covers }

// Ticks the blocks in these runs. Returns whether any was in motion.
pub fn sweep_runs(edit blocks: List<Block>, runs: [Run], crank: Position) -> Bool {
  proved require are_apart(runs, blocks.size)
  claim blocks.size == (old blocks).size
  claim every i in 0..blocks.size {
    if not covers(runs, i) or holds(old blocks, i, crank) { blocks[i] == (old blocks)[i] }
  }

  claim every i in 0..blocks.size {
    if succeeds and covers(runs, i) { stepped_block(old blocks, i, crank) == blocks[i] }
  }

  claim if fails Wreck(wreck) {
    wrecks(old blocks, crank) and wrecks_by(old blocks, crank, wreck)
  }

  claim if succeeds {
    result == any i in 0..blocks.size { covers(runs, i) and not holds(old blocks, i, crank) }
  }

  var is_moving = false
  for k, run in runs {
    invariant every i in 0..blocks.size {
      if covers(runs[..k], i) { stepped_block(old blocks, i, crank) == blocks[i] }
    }

    prove every i in max(run.first - 1, 0)..blocks.size { blocks[i] == (old blocks)[i] }
    prove every i in run.first..run.end {
      holds(blocks, i, crank) == holds(old blocks, i, crank)
        and link_pull(blocks, i) == link_pull(old blocks, i)
    }

    if sweep(edit blocks, run.first, run.end, crank) { is_moving = true }
  }

  is_moving
}

// Ticks some of the blocks. They all move at once, so every load comes from the offsets before this
// tick: `behind` was worked out before the last block moved.
fn sweep(edit blocks: List<Block>, first: Size, end: Size, crank: Position) -> Bool {
  require first <= end <= blocks.size
  claim blocks.size == (old blocks).size
  claim every i in 0..blocks.size {
    if i < first or i >= end { blocks[i] == (old blocks)[i] }
  }

  claim every i in first..end {
    if holds(old blocks, i, crank) { blocks[i] == (old blocks)[i] }
  }

  claim if fails Wreck(wreck) {
    any i in first..end { wreck_of(old blocks, i, crank) == wreck }
  }

  claim every i in first..end {
    if succeeds { stepped_block(old blocks, i, crank) == blocks[i] }
  }

  claim if succeeds {
    result == any i in first..end { not holds(old blocks, i, crank) }
  }

  var behind = tension(blocks, first - 1), is_moving = false
  for i in first..end {
    invariant blocks.size == (old blocks).size and behind == tension(old blocks, i - 1)

    ahead = tension(blocks, i)
    load = blocks[i].spring * (crank - blocks[i].offset) + ahead - behind
    prove holds(old blocks, i, crank) == (blocks[i].is_stuck() and load.abs() <= blocks[i].grip)
    if blocks[i].tick(load) { is_moving = true }
    behind = ahead
  }

  is_moving
}
