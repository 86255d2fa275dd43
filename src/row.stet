// The row of blocks. Each is tied to the crank's bar by a spring, and to its neighbours by links.
//
// A tick has to do what row_stepping.stet says, without visiting every block. waking.stet chooses
// the ones to visit, and sweeping.stet moves them.
import ./block { Block, Settings, Wreck }
import ./row_stepping { all_hold, holds, stepped, wrecks, wrecks_by }
import ./sweeping { sweep_runs }
import ./units { Position, Span, nowhere, whole_track }
import ./waking { Run, are_apart, covers, has_spread, holds_in, regroup }

// The most ticks that may pass before blocks that have stuck are put to sleep. Looking for them in
// every tick would slow a short row down.
const regroup_interval = 64

// A tick only visits the blocks that are awake. The others are asleep, and are known to hold for as
// long as the crank stays in `calm`. While that's `nowhere`, nothing is known of any block, so the
// next tick begins with a survey.
pub type Row {
  pub readonly blocks: List<Block>,
  awake: List<Run>,
  pub readonly calm: Span,
  ticks_since_regroup: Int where 0 <= it < regroup_interval = 0,
}
  claim are_apart(@awake, @blocks.size)
  claim every i in 0..@blocks.size { covers(@awake, i) or holds_in(@blocks, i, @calm) }

pub fn Row.new(settings: [Settings]) -> Row {
  claim result.blocks.size == settings.size
  claim every i, block in result.blocks { block == Block.new(settings[i]) }
  claim every i, block in result.blocks {
    block.offset == 0
      and block.is_stuck()
      and block.grip == settings[i].grip
      and block.spring == settings[i].spring
      and block.link == settings[i].link
  }

  Row { blocks: settings.map(one => Block.new(one)), awake: [], calm: nowhere }
}

// Whether every block is known to hold, here and throughout `calm`.
pub fn Row.is_asleep(self, crank: Position) -> Bool { @awake.is_empty() and @calm.has(crank) }

// Runs one tick, with the crank at its new position. Returns whether any block was in motion.
pub fn Row.tick(edit self, crank: Position) -> Bool {
  claim @blocks.size == (old @blocks).size

  // Leaving the sleepers out changes nothing.
  claim fails == wrecks(old @blocks, crank)
  claim if fails Wreck(wreck) { wrecks_by(old @blocks, crank, wreck) }
  claim if succeeds { @blocks == stepped(old @blocks, crank) }

  // A stuck block moves only when its load exceeds its grip, and then it always breaks loose.
  claim every i in 0..@blocks.size {
    if holds(old @blocks, i, crank) { @blocks[i] == (old @blocks)[i] }
  }

  claim every i in 0..@blocks.size {
    if succeeds and (old @blocks)[i].is_stuck() and not holds(old @blocks, i, crank) {
      not @blocks[i].is_stuck()
    }
  }

  claim if all_hold(old @blocks, crank) {
    succeeds and not result and @blocks == old @blocks and @is_asleep(crank)
  }

  claim if succeeds and not result { all_hold(old @blocks, crank) }

  if not @calm.has(crank) { @survey(crank) }
  is_moving = sweep_runs(edit @blocks, @awake, crank) catch e {
    // A sweep that's cut short may have moved a sleeper's neighbour, and nothing has woken it. The
    // run is over, but the claims on Row have to hold even after a failure.
    @calm = nowhere
    fail e
  }

  if not is_moving {
    @survey(crank)
    return false
  }

  if @ticks_since_regroup + 1 == regroup_interval or @awake.any(run => has_spread(@blocks, run)) {
    (@awake, @calm) = regroup(@blocks, @awake, @calm, crank)
    @ticks_since_regroup = 0
  } else {
    @ticks_since_regroup += 1
  }

  true
}

// Looks at the whole row afresh.
fn Row.survey(edit self, crank: Position) {
  claim @blocks == old @blocks and @calm.has(crank)
  claim if all_hold(@blocks, crank) { @awake.is_empty() }

  (@awake, @calm) = regroup(@blocks, [Run { first: 0, end: @blocks.size }], whole_track, crank)
}
