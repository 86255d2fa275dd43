// Says what an exhibit does if every block is stepped through every tick, and nothing is skipped.
// None of this is built. It's what the machine's claims compare the machine with. It takes one tick
// of a block, and of all that shakes, from the real code, which model.tests checks.
//
// Ticks are numbered from 1, and tick 0 is the start.
part proofs/stepping

import ./block { Block }
import ./catalog { Onset, Slip, end_of, is_tidy, moved }
import ./crank { Leg, position_at }
import ./exhibit { Action, Exhibit }
import ./row_stepping { all_hold, holds, stepped, wrecks, wrecks_by }
import ./shaking { Fall, Shaking, are_stuck, rung }
import ./stop { Stop }
import ./tower { Tower }
import ./units { Position }

// The tick in which the script's first `count` actions end.
pub spec fn time_after(actions: [Action], count: Int) -> Int {
  claim result >= 0

  if count <= 0 or count > actions.size { return 0 }
  time_after(actions, count - 1)
    + if actions[count - 1] is :leg(_, duration) { duration } else { 0 }
}

// Where those actions leave the crank.
pub spec fn place_after(actions: [Action], count: Int) -> Position {
  if count <= 0 or count > actions.size { return 0 }
  if actions[count - 1] is :leg(to, _) { to } else { place_after(actions, count - 1) }
}

// Where the script has the crank in a tick. After the last leg, it stays put.
pub spec fn crank_at(exhibit: Exhibit, tick: Int) -> Position {
  crank_from(exhibit.actions, 0, tick)
}

// The same, if the first `count` actions have ended before that tick.
spec fn crank_from(actions: [Action], count: Int, tick: Int) -> Position {
  decreases actions.size - count

  from = place_after(actions, count)
  elapsed = tick - time_after(actions, count)
  if count < 0 or count >= actions.size or elapsed <= 0 { return from }
  if actions[count] is :leg(to, duration) and elapsed <= duration {
    return position_at(Leg { from, to, duration }, elapsed)
  }

  crank_from(actions, count + 1, tick)
}

// The blocks as a tick leaves them.
pub spec fn blocks_at(exhibit: Exhibit, tick: Int) -> [Block] {
  claim result.size == exhibit.blocks.size

  if tick <= 0 { return exhibit.blocks.map(settings => Block.new(settings)) }
  stepped(blocks_at(exhibit, tick - 1), crank_at(exhibit, tick))
}

pub spec fn is_wrecked_at(exhibit: Exhibit, tick: Int) -> Bool {
  tick > 0 and wrecks(blocks_at(exhibit, tick - 1), crank_at(exhibit, tick))
}

// Whether some block is sliding or overloaded in a tick.
pub spec fn is_slipping_at(exhibit: Exhibit, tick: Int) -> Bool {
  tick > 0 and not all_hold(blocks_at(exhibit, tick - 1), crank_at(exhibit, tick))
}

pub spec fn slip_begins_at(exhibit: Exhibit, tick: Int) -> Bool {
  is_slipping_at(exhibit, tick) and not is_slipping_at(exhibit, tick - 1)
}

// Each tick up to `last` in which a slip begins, in order.
pub spec fn onset_ticks(exhibit: Exhibit, last: Int) -> [Int] {
  if last <= 0 { return [] }
  onset_ticks(exhibit, last - 1) + if slip_begins_at(exhibit, last) { [last] } else { [] }
}

// Whether a slip begins in that tick, with the crank there, and that's the lowest numbered block to
// break loose.
pub spec fn is_true_onset(exhibit: Exhibit, onset: Onset) -> Bool {
  before = blocks_at(exhibit, onset.tick - 1)
  slip_begins_at(exhibit, onset.tick)
    and onset.crank == crank_at(exhibit, onset.tick)
    and not holds(before, onset.block, onset.crank)
    and every i in 0..onset.block { holds(before, i, onset.crank) }
}

// Whether a catalog's entry has a slip's onset, its whole length and how far it moved each block.
pub spec fn is_true_entry(exhibit: Exhibit, slip: Slip) -> Bool {
  before = blocks_at(exhibit, slip.onset.tick - 1)
  after = blocks_at(exhibit, end_of(slip))
  is_true_onset(exhibit, slip.onset)
    and (every tick in slip.onset.tick..end_of(slip) { is_slipping_at(exhibit, tick) })
    and not is_slipping_at(exhibit, end_of(slip))
    and is_tidy(slip.movements, after.size)
    and every i in 0..after.size {
      moved(slip.movements, i) == after[i].offset - before[i].offset
    }
}

// Whether stepping meets that reason in that tick, and none to stop any sooner.
pub spec fn is_true_stop(exhibit: Exhibit, capacity: Int, stop: Stop) -> Bool {
  if stop.tick <= 0 or any tick in 1..stop.tick { is_wrecked_at(exhibit, tick) } { return false }
  earlier_slips = onset_ticks(exhibit, stop.tick - 1).size
  if earlier_slips > capacity { return false }
  match stop.reason {
    :catalog_full(slips, crank) => slips == earlier_slips == capacity
      and slip_begins_at(exhibit, stop.tick)
      and crank == crank_at(exhibit, stop.tick)
    :wrecked(wreck) =>
      wrecks_by(blocks_at(exhibit, stop.tick - 1), crank_at(exhibit, stop.tick), wreck)
  }
}

// Whether an action moves the crank, which only a `crank` line does.
pub spec fn is_stroke(actions: [Action], index: Int) -> Bool {
  0 <= index < actions.size and place_after(actions, index + 1) != place_after(actions, index)
}

// Whether an action is the last stroke to have begun by a tick.
pub spec fn is_last_stroke(actions: [Action], index: Int, tick: Int) -> Bool {
  is_stroke(actions, index)
    and time_after(actions, index) < tick
    and every later in index + 1..actions.size {
      not is_stroke(actions, later) or time_after(actions, later) >= tick
    }
}

// The number of the latest slip in which block i has slid by that tick, or 0 if there's none.
pub spec fn last_slip_of(exhibit: Exhibit, i: Int, tick: Int) -> Int {
  if tick <= 0 { return 0 }
  if blocks_at(exhibit, tick).get(i) is some(block) and not block.is_stuck() {
    return onset_ticks(exhibit, tick).size
  }

  last_slip_of(exhibit, i, tick - 1)
}

// Whether a fall names the slip that last shook its own tower, whatever has slipped elsewhere.
pub spec fn is_truly_blamed(exhibit: Exhibit, fall: Fall) -> Bool {
  exhibit.towers.get(fall.tower) is some(design)
    and fall.slip == last_slip_of(exhibit, design.block, fall.tick)
}

// The towers, the seismographs and the drum as a tick leaves them, once the script's first `begun`
// actions have begun. That count is needed because a rebuild takes no time. It's none if their
// arithmetic would overflow.
pub spec fn shaking_at(exhibit: Exhibit, begun: Int, tick: Int) -> Shaking? {
  require begun <= exhibit.actions.size
  decreases (max(begun, 0), max(tick, 0))

  if tick > time_after(exhibit.actions, begun - 1) {
    before = try shaking_at(exhibit, begun, tick - 1)
    marked = if slip_begins_at(exhibit, tick) { try before.marked() } else { before }
    return marked.ticked(blocks_at(exhibit, tick), is_slipping_at(exhibit, tick), try Int.of(tick))
  }

  if begun <= 0 { return Shaking.new(exhibit) }
  before = try shaking_at(exhibit, begun - 1, tick)
  if exhibit.actions[begun - 1] is :rebuild {
    before.rebuilt(blocks_at(exhibit, tick))
  } else {
    before
  }
}

// Whether nothing slips or sways in a tick after the script has ended.
pub spec fn is_at_rest(exhibit: Exhibit, tick: Int) -> Bool {
  not is_slipping_at(exhibit, tick)
    and shaking_at(exhibit, exhibit.actions.size, tick) is some(shaking)
    and shaking.is_still()
}

// The claims below check the definitions above against what must never happen.

// Each leg ends where and when the script says, however slow it is.
pub proof fn legs_arrive(exhibit: Exhibit, index: Int) {
  require 0 <= index < exhibit.actions.size
  claim if exhibit.actions[index] is :leg(to, duration) {
    crank_at(exhibit, time_after(exhibit.actions, index) + duration) == to
  }

  each_leg_is_scripted(exhibit, index)
}

// A stuck block moves only when its load exceeds its grip, and then it always breaks loose.
pub proof fn grips_hold(exhibit: Exhibit, tick: Int, i: Int) {
  require tick > 0, 0 <= i < exhibit.blocks.size, not is_wrecked_at(exhibit, tick)

  spec before = blocks_at(exhibit, tick - 1)
  spec after = blocks_at(exhibit, tick)
  claim before[i].grip == exhibit.blocks[i].grip
    and before[i].spring == exhibit.blocks[i].spring
    and before[i].link == exhibit.blocks[i].link
  claim if holds(before, i, crank_at(exhibit, tick)) {
    after[i] == before[i]
  } else {
    not before[i].is_stuck() or not after[i].is_stuck()
  }

  settings_are_kept(exhibit, tick - 1, i)
}

// No slip comes after the run has ended.
pub proof fn rest_lasts(exhibit: Exhibit, end: Int, later: Int) {
  require time_after(exhibit.actions, exhibit.actions.size) <= end < later
  require not is_slipping_at(exhibit, end)
  claim not is_slipping_at(exhibit, later)

  prove every tick in end..=later {
    crank_at(exhibit, tick) == place_after(exhibit.actions, exhibit.actions.size)
  } by {
    crank_stays_put(exhibit, tick)
  }

  if end > 0 {
    holding_changes_nothing(blocks_at(exhibit, end - 1), crank_at(exhibit, end))
  }

  quiet_stretch(exhibit, end, later)
}

// No slip begins after the script's end, so none has a negative age in a trench's log.
pub proof fn slips_begin_in_time(exhibit: Exhibit, tick: Int) {
  require slip_begins_at(exhibit, tick)
  claim tick <= time_after(exhibit.actions, exhibit.actions.size)

  if tick > time_after(exhibit.actions, exhibit.actions.size) {
    rest_lasts(exhibit, tick - 1, tick)
  }
}

// Whether block i has been stuck in every tick up to `last`.
pub spec fn has_stayed(exhibit: Exhibit, i: Int, last: Int) -> Bool {
  every tick in 0..=last {
    blocks_at(exhibit, tick).get(i) is some(block) and block.is_stuck()
  }
}

// A tower is untouched until its own block breaks loose.
pub proof fn towers_wait(exhibit: Exhibit, begun: Int, tick: Int, i: Int) {
  require 0 <= begun <= exhibit.actions.size, tick >= 0, 0 <= i < exhibit.towers.size
  require Shaking.new(exhibit) returns _, has_stayed(exhibit, exhibit.towers[i].block, tick)
  decreases (begun, tick)
  claim if shaking_at(exhibit, begun, tick) is some(shaking) {
    shaking.towers.get(i) == Tower.new(exhibit.towers[i])
      and every fall in shaking.falls { fall.tower != i }
  }

  if tick > time_after(exhibit.actions, begun - 1) {
    towers_wait(exhibit, begun, tick - 1, i)
  } else if begun > 0 {
    towers_wait(exhibit, begun - 1, tick, i)
  }
}

// Until the first slip, nothing sways and the drum stands still.
pub proof fn nothing_shakes_first(exhibit: Exhibit, begun: Int, tick: Int) {
  require 0 <= begun <= exhibit.actions.size, tick >= 0, exhibit.is_placed()
  require onset_ticks(exhibit, tick).is_empty()
  decreases (begun, tick)
  claim not is_slipping_at(exhibit, tick)
  claim if shaking_at(exhibit, begun, tick) is some(shaking) { shaking == Shaking.new(exhibit) }

  if tick > 0 { nothing_shakes_first(exhibit, begun, tick - 1) }
  if begun > 0 { nothing_shakes_first(exhibit, begun - 1, tick) }
}
