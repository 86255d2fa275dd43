// Says what one tick does to a row, if every block is visited. None of this is built. It's what the
// claims compare a Row with, and stepping.stet repeats it for a whole run.
import ./block { Block, Wreck }
import ./units { Position }

// The pull of a block's links, forward along the track.
pub spec fn link_pull(blocks: [Block], i: Int) -> Int {
  if i < 0 or i >= blocks.size { return 0 }
  here = blocks[i].offset
  behind = if i > 0 { blocks[i - 1].link * (blocks[i - 1].offset - here) } else { 0 }
  ahead = if i + 1 < blocks.size { blocks[i].link * (blocks[i + 1].offset - here) } else { 0 }
  behind + ahead
}

// The load on a block, from its spring and its links.
spec fn load_on(blocks: [Block], i: Int, crank: Int) -> Int {
  block = blocks.get(i) else return 0
  block.spring * (crank - block.offset) + link_pull(blocks, i)
}

// Whether a block is stuck, with a load that doesn't exceed its grip.
pub spec fn holds(blocks: [Block], i: Int, crank: Int) -> Bool {
  if i < 0 or i >= blocks.size { return true }
  blocks[i].is_stuck() and -blocks[i].grip <= load_on(blocks, i, crank) <= blocks[i].grip
}

pub spec fn all_hold(blocks: [Block], crank: Int) -> Bool {
  every i in 0..blocks.size { holds(blocks, i, crank) }
}

// Block i after a tick under its load, or none if that wrecks it.
pub spec fn stepped_block(blocks: [Block], i: Int, crank: Position) -> Block? {
  // A tick never changes a link. It only leaves a block stuck if that didn't move, and wasn't stuck
  // and overloaded.
  claim if result is some(after) { after.link == blocks[i].link }
  claim if result is some(after) and after.is_stuck() {
    after.offset == blocks[i].offset and (holds(blocks, i, crank) or not blocks[i].is_stuck())
  }

  block = try blocks.get(i)
  block.ticked(load_on(blocks, i, crank))
}

pub spec fn wrecks(blocks: [Block], crank: Position) -> Bool {
  any i in 0..blocks.size { stepped_block(blocks, i, crank) is none }
}

// How a tick wrecks block i, if it does.
pub spec fn wreck_of(blocks: [Block], i: Int, crank: Position) -> Wreck? {
  block = try blocks.get(i)
  block.wreck(load_on(blocks, i, crank))
}

// Whether a tick wrecks some block in that way.
pub spec fn wrecks_by(blocks: [Block], crank: Position, wreck: Wreck) -> Bool {
  any i in 0..blocks.size { wreck_of(blocks, i, crank) == wreck }
}

// The row after a tick that visits every block.
pub spec fn stepped(blocks: [Block], crank: Position) -> [Block] {
  claim result.size == blocks.size
  claim every i in 0..blocks.size {
    result[i] == (stepped_block(blocks, i, crank) else blocks[i])
  }

  range_list(0, blocks.size).map(i => stepped_block(blocks, i, crank) else blocks[i])
}
