// The row of blocks. Each is tied to the crank's bar by a spring, and to its neighbours by links.
import ./block { Block, Pull, Settings, Wreck }
import ./units { Position, Span, track_length }

// The pull of a block's links, forward along the track.
pub spec fn link_pull(blocks: [Block], i: Int) -> Int {
  if i < 0 or i >= blocks.size { return 0 }
  here = blocks[i].offset
  behind = if i > 0 { blocks[i - 1].link * (blocks[i - 1].offset - here) } else { 0 }
  ahead = if i + 1 < blocks.size { blocks[i].link * (blocks[i + 1].offset - here) } else { 0 }
  behind + ahead
}

// Whether a block is stuck, with a load that doesn't exceed its grip.
pub spec fn holds(blocks: [Block], i: Int, crank: Int) -> Bool {
  if i < 0 or i >= blocks.size { return true }
  load = blocks[i].spring * (crank - blocks[i].offset) + link_pull(blocks, i)
  blocks[i].is_stuck() and -blocks[i].grip <= load <= blocks[i].grip
}

pub spec fn all_hold(blocks: [Block], crank: Int) -> Bool {
  every i in 0..blocks.size { holds(blocks, i, crank) }
}

// Block i after a tick under its spring and its links, or none if that wrecks it.
pub spec fn stepped_block(blocks: [Block], i: Int, crank: Position) -> Block? {
  block = try blocks.get(i)
  block.ticked(block.spring * (crank - block.offset) + link_pull(blocks, i))
}

pub spec fn wrecks(blocks: [Block], crank: Position) -> Bool {
  any i in 0..blocks.size { stepped_block(blocks, i, crank) is none }
}

// Whether a tick wrecks some block in that way.
pub spec fn wrecks_by(blocks: [Block], crank: Position, wreck: Wreck) -> Bool {
  any i, block in blocks {
    block.wreck(block.spring * (crank - block.offset) + link_pull(blocks, i)) == wreck
  }
}

// The row after a tick that visits every block.
pub spec fn stepped(blocks: [Block], crank: Position) -> [Block] {
  claim result.size == blocks.size
  claim every i in 0..blocks.size {
    result[i] == (stepped_block(blocks, i, crank) else blocks[i])
  }

  range_list(0, blocks.size).map(i => stepped_block(blocks, i, crank) else blocks[i])
}

// A tick only visits the blocks from `first` to `end`, which are awake. The others are asleep, and
// are known to hold for as long as the crank stays in `calm`.
pub type Row { pub readonly blocks: List<Block>, first: Size, end: Size, pub readonly calm: Span }
  claim @first <= @end <= @blocks.size
  claim every i in 0..@blocks.size {
    every crank: Position {
      if not (@first <= i < @end) and @calm.has(crank) { holds(@blocks, i, crank) }
    }
  }

const whole_track = Span { low: -track_length, high: track_length }

pub fn Row.new(settings: [Settings]) -> Row {
  claim result.blocks.size == settings.size
  claim every i, block in result.blocks { block == Block.new(settings[i]) }
  claim every i, block in result.blocks {
    block.offset == 0
      and block.is_stuck()
      and block.grip == settings[i].grip
      and block.spring == settings[i].spring
      and block.link == settings[i].link
  }

  Row {
    blocks: settings.map(one => Block.new(one)),
    first: 0,
    end: settings.size,
    calm: whole_track,
  }
}

// Whether every block is known to hold, here and throughout `calm`.
pub fn Row.is_asleep(self, crank: Position) -> Bool { @first == @end and @calm.has(crank) }

// Runs one tick, with the crank at its new position. Returns whether any block was in motion.
pub fn Row.tick(edit self, crank: Position) -> Bool {
  claim @blocks.size == (old @blocks).size

  // Leaving the sleepers out changes nothing.
  claim fails == wrecks(old @blocks, crank)
  claim if fails Wreck(wreck) { wrecks_by(old @blocks, crank, wreck) }
  claim if succeeds { @blocks == stepped(old @blocks, crank) }

  // A stuck block moves only when its load exceeds its grip, and then it always breaks loose.
  claim every i in 0..@blocks.size {
    if holds(old @blocks, i, crank) { @blocks[i] == (old @blocks)[i] }
  }

  claim every i in 0..@blocks.size {
    if succeeds and (old @blocks)[i].is_stuck() and not holds(old @blocks, i, crank) {
      not @blocks[i].is_stuck()
    }
  }

  claim if all_hold(old @blocks, crank) {
    succeeds and not result and @blocks == old @blocks and @is_asleep(crank)
  }

  claim if succeeds and not result { all_hold(old @blocks, crank) }

  if not @calm.has(crank) { @survey(crank) }
  is_moving = sweep(edit @blocks, @first, @end, crank) catch e {
    @first = 0
    @end = @blocks.size
    fail e
  }

  if not is_moving {
    @survey(crank)
    return false
  }

  // A block that slides at the edge changes the load on a sleeper, so that one has to wake.
  if @first > 0 and not @blocks[@first].is_stuck() { @first -= 1 }
  if @end < @blocks.size and not @blocks[@end - 1].is_stuck() { @end += 1 }
  true
}

// Wakes the shortest run of blocks that has all those which don't hold, and lets the others sleep.
fn Row.survey(edit self, crank: Position) {
  claim @blocks == old @blocks and @calm.has(crank)
  claim if all_hold(@blocks, crank) { @first == @end }

  var first: Size = 0, end: Size = 0, calm = whole_track
  for i, block in @blocks {
    invariant first <= end <= i and calm.has(crank)
    invariant every j in 0..i {
      every other: Position {
        if not (first <= j < end) and calm.has(other) { holds(@blocks, j, other) }
      }
    }

    span = block.holding_span(tension(@blocks, i) - tension(@blocks, i - 1))
    if block.is_stuck() and span.has(crank) {
      calm = Span { low: max(calm.low, span.low), high: min(calm.high, span.high) }
    } else {
      if end == 0 { first = i }
      end = i + 1
    }
  }

  @first = first
  @end = end
  @calm = calm
}

// The pull in the link from block i to the next. There's no link beyond either end of the row.
fn tension(blocks: [Block], i: Int) -> Int {
  if i < 0 or i >= blocks.size - 1 { return 0 }
  blocks[i].link * (blocks[i + 1].offset - blocks[i].offset)
}

// Ticks some of the blocks. They all move at once, so every load comes from the offsets before this
// tick: `behind` was worked out before the last block moved.
fn sweep(edit blocks: List<Block>, first: Size, end: Size, crank: Position) -> Bool {
  require first <= end <= blocks.size
  claim blocks.size == (old blocks).size
  claim every i in 0..blocks.size {
    if i < first or i >= end { blocks[i] == (old blocks)[i] }
  }

  claim every i in first..end {
    if holds(old blocks, i, crank) { blocks[i] == (old blocks)[i] }
  }

  claim every i in first..end {
    if succeeds { has_ticked(old blocks, i, crank, blocks[i]) }
  }

  claim if fails Wreck(wreck) {
    wrecks(old blocks, crank) and wrecks_by(old blocks, crank, wreck)
  }

  claim every i in first..end {
    if succeeds { stepped_block(old blocks, i, crank) == blocks[i] }
  }

  claim if all_hold(old blocks, crank) { succeeds and not result }
  claim if succeeds and not result {
    every i in first..end { holds(old blocks, i, crank) }
  }

  var behind = tension(blocks, first - 1), is_moving = false
  for i in first..end {
    invariant blocks.size == (old blocks).size and behind == tension(old blocks, i - 1)

    ahead = tension(blocks, i)
    load = blocks[i].spring * (crank - blocks[i].offset) + ahead - behind
    prove holds(old blocks, i, crank) == (blocks[i].is_stuck() and load.abs() <= blocks[i].grip)
    if blocks[i].tick(load) { is_moving = true }
    behind = ahead
  }

  is_moving
}

// What a tick leaves of block i: it's only stuck if it didn't move, and wasn't overloaded.
spec fn has_ticked(before: [Block], i: Int, crank: Int, after: Block) -> Bool {
  if i < 0 or i >= before.size { return true }
  if after.link != before[i].link { return false }
  if not after.is_stuck() { return true }
  after.offset == before[i].offset and (holds(before, i, crank) or not before[i].is_stuck())
}
