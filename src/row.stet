// The row of blocks. Each is tied to the crank's bar by a spring, and to its neighbours by links.
import ./block { Block, Settings, Wreck }
import ./units { Position, Span, nowhere, whole_track }

// The pull of a block's links, forward along the track.
pub spec fn link_pull(blocks: [Block], i: Int) -> Int {
  if i < 0 or i >= blocks.size { return 0 }
  here = blocks[i].offset
  behind = if i > 0 { blocks[i - 1].link * (blocks[i - 1].offset - here) } else { 0 }
  ahead = if i + 1 < blocks.size { blocks[i].link * (blocks[i + 1].offset - here) } else { 0 }
  behind + ahead
}

// The load on a block, from its spring and its links.
pub spec fn load_on(blocks: [Block], i: Int, crank: Int) -> Int {
  block = blocks.get(i) else return 0
  block.spring * (crank - block.offset) + link_pull(blocks, i)
}

// Whether a block is stuck, with a load that doesn't exceed its grip.
pub spec fn holds(blocks: [Block], i: Int, crank: Int) -> Bool {
  if i < 0 or i >= blocks.size { return true }
  blocks[i].is_stuck() and -blocks[i].grip <= load_on(blocks, i, crank) <= blocks[i].grip
}

pub spec fn all_hold(blocks: [Block], crank: Int) -> Bool {
  every i in 0..blocks.size { holds(blocks, i, crank) }
}

// Block i after a tick under its load, or none if that wrecks it.
pub spec fn stepped_block(blocks: [Block], i: Int, crank: Position) -> Block? {
  // A tick never changes a link. It only leaves a block stuck if that didn't move, and wasn't stuck
  // and overloaded.
  claim if result is some(after) { after.link == blocks[i].link }
  claim if result is some(after) and after.is_stuck() {
    after.offset == blocks[i].offset and (holds(blocks, i, crank) or not blocks[i].is_stuck())
  }

  block = try blocks.get(i)
  block.ticked(load_on(blocks, i, crank))
}

pub spec fn wrecks(blocks: [Block], crank: Position) -> Bool {
  any i in 0..blocks.size { stepped_block(blocks, i, crank) is none }
}

// How a tick wrecks block i, if it does.
pub spec fn wreck_of(blocks: [Block], i: Int, crank: Position) -> Wreck? {
  block = try blocks.get(i)
  block.wreck(load_on(blocks, i, crank))
}

// Whether a tick wrecks some block in that way.
pub spec fn wrecks_by(blocks: [Block], crank: Position, wreck: Wreck) -> Bool {
  any i in 0..blocks.size { wreck_of(blocks, i, crank) == wreck }
}

// The row after a tick that visits every block.
pub spec fn stepped(blocks: [Block], crank: Position) -> [Block] {
  claim result.size == blocks.size
  claim every i in 0..blocks.size {
    result[i] == (stepped_block(blocks, i, crank) else blocks[i])
  }

  range_list(0, blocks.size).map(i => stepped_block(blocks, i, crank) else blocks[i])
}

// The blocks from `first` up to, but not including, `end`.
data Run { first: Size, end: Size }

spec fn covers(runs: [Run], i: Int) -> Bool {
  any run in runs { run.first <= i < run.end }
}

// Whether block i is in one of the runs, or next to one.
spec fn is_near(runs: [Run], i: Int) -> Bool {
  any run in runs { run.first - 1 <= i <= run.end }
}

// Whether block i holds wherever the crank is in that span.
spec fn holds_in(blocks: [Block], i: Int, span: Span) -> Bool {
  every crank: Position {
    if span.has(crank) { holds(blocks, i, crank) }
  }
}

// Whether the runs are in order, with a block between each and the next. Then one can be ticked
// without changing the loads in another.
spec fn are_apart(runs: [Run], block_count: Int) -> Bool {
  (every run in runs { run.first < run.end <= block_count }) and every k in 0..runs.size {
    every j in 0..k { runs[j].end < runs[k].first }
  }
}

// The most ticks that may pass before blocks that have stuck are put to sleep. Looking for them in
// every tick would slow a short row down.
const regroup_interval = 64

// A tick only visits the blocks that are awake. The others are asleep, and are known to hold for as
// long as the crank stays in `calm`. While that's `nowhere`, nothing is known of any block, so the
// next tick begins with a survey.
pub type Row {
  pub readonly blocks: List<Block>,
  awake: List<Run>,
  pub readonly calm: Span,
  ticks_since_regroup: Int where 0 <= it < regroup_interval = 0,
}
  claim are_apart(@awake, @blocks.size)
  claim every i in 0..@blocks.size { covers(@awake, i) or holds_in(@blocks, i, @calm) }

pub fn Row.new(settings: [Settings]) -> Row {
  claim result.blocks.size == settings.size
  claim every i, block in result.blocks { block == Block.new(settings[i]) }
  claim every i, block in result.blocks {
    block.offset == 0
      and block.is_stuck()
      and block.grip == settings[i].grip
      and block.spring == settings[i].spring
      and block.link == settings[i].link
  }

  Row { blocks: settings.map(one => Block.new(one)), awake: [], calm: nowhere }
}

// Whether every block is known to hold, here and throughout `calm`.
pub fn Row.is_asleep(self, crank: Position) -> Bool { @awake.is_empty() and @calm.has(crank) }

// Runs one tick, with the crank at its new position. Returns whether any block was in motion.
pub fn Row.tick(edit self, crank: Position) -> Bool {
  claim @blocks.size == (old @blocks).size

  // Leaving the sleepers out changes nothing.
  claim fails == wrecks(old @blocks, crank)
  claim if fails Wreck(wreck) { wrecks_by(old @blocks, crank, wreck) }
  claim if succeeds { @blocks == stepped(old @blocks, crank) }

  // A stuck block moves only when its load exceeds its grip, and then it always breaks loose.
  claim every i in 0..@blocks.size {
    if holds(old @blocks, i, crank) { @blocks[i] == (old @blocks)[i] }
  }

  claim every i in 0..@blocks.size {
    if succeeds and (old @blocks)[i].is_stuck() and not holds(old @blocks, i, crank) {
      not @blocks[i].is_stuck()
    }
  }

  claim if all_hold(old @blocks, crank) {
    succeeds and not result and @blocks == old @blocks and @is_asleep(crank)
  }

  claim if succeeds and not result { all_hold(old @blocks, crank) }

  if not @calm.has(crank) { @survey(crank) }
  is_moving = sweep_runs(edit @blocks, @awake, crank) catch e {
    // A sweep that's cut short may have moved a sleeper's neighbour, and nothing has woken it. The
    // run is over, but the claims on Row have to hold even after a failure.
    @calm = nowhere
    fail e
  }

  if not is_moving {
    @survey(crank)
    return false
  }

  if @ticks_since_regroup + 1 == regroup_interval or @awake.any(run => has_spread(@blocks, run)) {
    (@awake, @calm) = regroup(@blocks, @awake, @calm, crank)
    @ticks_since_regroup = 0
  } else {
    @ticks_since_regroup += 1
  }

  true
}

// A block that slides at the edge of a run changes the load on a sleeper, so that one has to wake.
fn has_spread(blocks: [Block], run: Run) -> Bool {
  (run.first > 0 and not blocks[run.first].is_stuck())
    or (run.end < blocks.size and not blocks[run.end - 1].is_stuck())
}

// Looks at the whole row afresh.
fn Row.survey(edit self, crank: Position) {
  claim @blocks == old @blocks and @calm.has(crank)
  claim if all_hold(@blocks, crank) { @awake.is_empty() }

  (@awake, @calm) = regroup(@blocks, [Run { first: 0, end: @blocks.size }], whole_track, crank)
}

// Looks at the blocks in these runs, and the one beyond each end. Those that hold may sleep, unless
// a neighbour is sliding. Returns the runs of the others, and the part of `calm` where the sleepers
// hold.
fn regroup(blocks: [Block], runs: [Run], calm: Span, crank: Position) -> (List<Run>, Span) {
  proved require (blocks.is_empty() or are_apart(runs, blocks.size)) and calm.has(crank)
  proved require every i in 0..blocks.size { is_near(runs, i) or holds_in(blocks, i, calm) }
  claim are_apart(result.0, blocks.size) and result.1.has(crank)
  claim every i in 0..blocks.size { covers(result.0, i) or holds_in(blocks, i, result.1) }
  claim if all_hold(blocks, crank) { result.0.is_empty() }

  var awake = List<Run>(), narrowed = calm
  for k, run in runs {
    for i in max(run.first - 1, 0)..min(run.end + 1, blocks.size) {
      invariant are_apart(awake, min(i + 1, blocks.size))
        and are_apart(awake, min(run.end + 1, blocks.size))
      invariant narrowed.has(crank) and if all_hold(blocks, crank) { awake.is_empty() }
      invariant every j in 0..blocks.size {
        i <= j <= run.end
          or is_near(runs[k + 1..], j)
          or covers(awake, j)
          or holds_in(blocks, j, narrowed)
      }

      if sleeping_span(blocks, i) is some(span) and span.has(crank) {
        narrowed = Span { low: max(narrowed.low, span.low), high: min(narrowed.high, span.high) }
      } else {
        wake(edit awake, i)
      }
    }
  }

  (awake, narrowed)
}

// Returns the crank positions at which block i holds, or none if it or a neighbour is sliding.
fn sleeping_span(blocks: [Block], i: Size) -> Span? {
  require i < blocks.size
  claim if result is some(span) {
    every crank: Position { span.has(crank) == holds(blocks, i, crank) }
  }

  claim if result is none {
    any block in blocks { not block.is_stuck() }
  }

  if not blocks[i].is_stuck() { return none }
  if i > 0 and not blocks[i - 1].is_stuck() { return none }
  if i + 1 < blocks.size and not blocks[i + 1].is_stuck() { return none }
  blocks[i].holding_span(tension(blocks, i) - tension(blocks, i - 1))
}

// Adds block i to runs that go no further than it.
fn wake(edit runs: List<Run>, i: Size) {
  proved require are_apart(runs, i + 1)
  claim are_apart(runs, i + 1) and covers(runs, i)
  claim every j: Int {
    if covers(old runs, j) { covers(runs, j) }
  }

  if edit runs.last() is some(last) and last.end >= i {
    last.end = i + 1
  } else {
    runs.push(Run { first: i, end: i + 1 })
  }
}

// The pull in the link from block i to the next. There's no link beyond either end of the row.
fn tension(blocks: [Block], i: Int) -> Int {
  if i < 0 or i >= blocks.size - 1 { return 0 }
  blocks[i].link * (blocks[i + 1].offset - blocks[i].offset)
}

// Ticks the blocks in these runs. Returns whether any was in motion.
fn sweep_runs(edit blocks: List<Block>, runs: [Run], crank: Position) -> Bool {
  proved require are_apart(runs, blocks.size)
  claim blocks.size == (old blocks).size
  claim every i in 0..blocks.size {
    if not covers(runs, i) or holds(old blocks, i, crank) { blocks[i] == (old blocks)[i] }
  }

  claim every i in 0..blocks.size {
    if succeeds and covers(runs, i) { stepped_block(old blocks, i, crank) == blocks[i] }
  }

  claim if fails Wreck(wreck) {
    wrecks(old blocks, crank) and wrecks_by(old blocks, crank, wreck)
  }

  claim if succeeds {
    result == any i in 0..blocks.size { covers(runs, i) and not holds(old blocks, i, crank) }
  }

  var is_moving = false
  for k, run in runs {
    invariant every i in 0..blocks.size {
      if not covers(runs[..k], i) or holds(old blocks, i, crank) { blocks[i] == (old blocks)[i] }
    }

    invariant every i in 0..blocks.size {
      if covers(runs[..k], i) { stepped_block(old blocks, i, crank) == blocks[i] }
    }

    invariant is_moving
      == any i in 0..blocks.size { covers(runs[..k], i) and not holds(old blocks, i, crank) }

    prove every i in max(run.first - 1, 0)..blocks.size { blocks[i] == (old blocks)[i] }
    prove every i in run.first..run.end {
      holds(blocks, i, crank) == holds(old blocks, i, crank)
        and link_pull(blocks, i) == link_pull(old blocks, i)
    }

    if sweep(edit blocks, run.first, run.end, crank) { is_moving = true }
  }

  is_moving
}

// Ticks some of the blocks. They all move at once, so every load comes from the offsets before this
// tick: `behind` was worked out before the last block moved.
fn sweep(edit blocks: List<Block>, first: Size, end: Size, crank: Position) -> Bool {
  require first <= end <= blocks.size
  claim blocks.size == (old blocks).size
  claim every i in 0..blocks.size {
    if i < first or i >= end { blocks[i] == (old blocks)[i] }
  }

  claim every i in first..end {
    if holds(old blocks, i, crank) { blocks[i] == (old blocks)[i] }
  }

  claim if fails Wreck(wreck) {
    any i in first..end { wreck_of(old blocks, i, crank) == wreck }
  }

  claim every i in first..end {
    if succeeds { stepped_block(old blocks, i, crank) == blocks[i] }
  }

  claim if succeeds {
    result == any i in first..end { not holds(old blocks, i, crank) }
  }

  var behind = tension(blocks, first - 1), is_moving = false
  for i in first..end {
    invariant blocks.size == (old blocks).size and behind == tension(old blocks, i - 1)

    ahead = tension(blocks, i)
    load = blocks[i].spring * (crank - blocks[i].offset) + ahead - behind
    prove holds(old blocks, i, crank) == (blocks[i].is_stuck() and load.abs() <= blocks[i].grip)
    if blocks[i].tick(load) { is_moving = true }
    behind = ahead
  }

  is_moving
}
