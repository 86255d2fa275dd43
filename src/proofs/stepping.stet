// Facts about stepping that the machine's proofs use.
part of stepping

proof fn earlier_actions_are_over(actions: [Action], count: Int, tick: Int) {
  require 0 <= count <= actions.size, tick >= time_after(actions, count)
  claim crank_from(actions, 0, tick) == crank_from(actions, count, tick)

  if count > 0 { earlier_actions_are_over(actions, count - 1, tick) }
}

pub proof fn time_runs_forward(actions: [Action], count: Int) {
  require 0 <= count <= actions.size
  decreases actions.size - count
  claim every later in count..=actions.size {
    time_after(actions, later) >= time_after(actions, count)
  }

  if count < actions.size { time_runs_forward(actions, count + 1) }
}

// Whether the script makes this leg, beginning after tick `start`.
pub spec fn is_scripted(exhibit: Exhibit, leg: Leg, start: Int) -> Bool {
  every tick in start + 1..=start + leg.duration {
    crank_at(exhibit, tick) == position_at(leg, tick - start)
  }
}

pub proof fn each_leg_is_scripted(exhibit: Exhibit, index: Int) {
  require 0 <= index < exhibit.actions.size
  claim if exhibit.actions[index] is :leg(to, duration) {
    is_scripted(
      exhibit,
      Leg { from: place_after(exhibit.actions, index), to, duration },
      time_after(exhibit.actions, index),
    )
  }

  start = time_after(exhibit.actions, index)
  prove every tick in start + 1..=time_after(exhibit.actions, index + 1) {
    crank_at(exhibit, tick) == crank_from(exhibit.actions, index, tick)
  } by {
    earlier_actions_are_over(exhibit.actions, index, tick)
  }
}

pub proof fn crank_stays_put(exhibit: Exhibit, tick: Int) {
  require tick >= time_after(exhibit.actions, exhibit.actions.size)
  claim crank_at(exhibit, tick) == place_after(exhibit.actions, exhibit.actions.size)

  earlier_actions_are_over(exhibit.actions, exhibit.actions.size, tick)
}

proof fn settings_are_kept(exhibit: Exhibit, tick: Int, i: Int) {
  require 0 <= i < exhibit.blocks.size

  spec block = blocks_at(exhibit, tick)[i]
  claim block.grip == exhibit.blocks[i].grip
    and block.spring == exhibit.blocks[i].spring
    and block.link == exhibit.blocks[i].link

  if tick > 0 { settings_are_kept(exhibit, tick - 1, i) }
}

pub proof fn holding_changes_nothing(blocks: [Block], crank: Position) {
  require all_hold(blocks, crank)
  claim stepped(blocks, crank) == blocks and not wrecks(blocks, crank)
}

// If the blocks hold wherever the crank goes in a stretch of ticks, nothing happens to them.
pub proof fn quiet_stretch(exhibit: Exhibit, from: Int, to: Int) {
  require 0 <= from <= to
  require every tick in from + 1..=to {
    all_hold(blocks_at(exhibit, from), crank_at(exhibit, tick))
  }

  decreases to - from
  claim every tick in from..=to { blocks_at(exhibit, tick) == blocks_at(exhibit, from) }
  claim every tick in from + 1..=to {
    not is_slipping_at(exhibit, tick) and not is_wrecked_at(exhibit, tick)
  }

  claim onset_ticks(exhibit, to) == onset_ticks(exhibit, from)

  if from < to {
    quiet_stretch(exhibit, from, to - 1)

    // The blocks come to the last tick as they began, so they hold in that one too.
    holding_changes_nothing(blocks_at(exhibit, from), crank_at(exhibit, to))
  }
}

// In a quiet stretch, the towers and the pens only ring down.
pub proof fn rings_down(exhibit: Exhibit, begun: Int, start: Shaking, from: Int, count: Int) {
  require 0 <= begun <= exhibit.actions.size, from >= time_after(exhibit.actions, begun - 1)
  require count >= 0, shaking_at(exhibit, begun, from) == start, are_stuck(blocks_at(exhibit, from))
  require every tick in from + 1..=from + count {
    not is_slipping_at(exhibit, tick) and blocks_at(exhibit, tick) == blocks_at(exhibit, from)
  }

  claim every tick in from..=from + count {
    shaking_at(exhibit, begun, tick) == rung(start, blocks_at(exhibit, from), from, tick - from)
  }

  if count > 0 { rings_down(exhibit, begun, start, from, count - 1) }
}

// Once nothing sways, more ticks change nothing.
pub proof fn stays_still(start: Shaking, blocks: [Block], now: Int, used: Int, count: Int) {
  require are_stuck(blocks), now >= 0, 0 <= used <= count, now + count <= Int.max_value()
  require rung(start, blocks, now, used) is some(shaking) and (used == count or shaking.is_still())
  claim rung(start, blocks, now, count) == rung(start, blocks, now, used)

  if used < count { stays_still(start, blocks, now, used, count - 1) }
}

// Each tower knows the latest slip of its own block, and so each fall names that one.
pub proof fn falls_are_blamed(exhibit: Exhibit, begun: Int, tick: Int) {
  require 0 <= begun <= exhibit.actions.size, tick >= 0, Shaking.new(exhibit) returns _
  require exhibit.is_placed()
  decreases (begun, tick)
  claim if shaking_at(exhibit, begun, tick) is some(shaking) {
    shaking.slip_count == onset_ticks(exhibit, tick).size
      and shaking.towers.size == exhibit.towers.size
      and (every i, tower in shaking.towers {
        tower.design == exhibit.towers[i]
          and tower.last_slip == last_slip_of(exhibit, tower.design.block, tick)
      })
      and every fall in shaking.falls { is_truly_blamed(exhibit, fall) }
  }

  if tick > time_after(exhibit.actions, begun - 1) {
    falls_are_blamed(exhibit, begun, tick - 1)
  } else if begun > 0 {
    falls_are_blamed(exhibit, begun - 1, tick)
  }
}
