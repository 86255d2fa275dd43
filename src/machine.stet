// Runs an exhibit from start to finish. It steps through each slip a tick at a time, and crosses
// the quiet between slips in one calculation. Its claims compare it with stepping.stet, which skips
// nothing.
import ./catalog { Catalog, Onset, Slip, end_of, is_in_order, total_moved }
import ./crank { Crank, Leg, position_at }
import ./drum { Paper }
import ./exhibit { Exhibit, LegTicks }
import ./row { Row }
import ./row_stepping { all_hold }
import ./shaking { Fall, Shaking }
import ./stepping {
  blocks_at, crank_at, has_stayed, is_at_rest, is_last_stroke, is_scripted, is_slipping_at,
  is_stroke, is_true_entry, is_true_onset, is_true_stop, is_truly_blamed, is_wrecked_at,
  onset_ticks, place_after, shaking_at, time_after,
}
import ./stop { Reason, Stop }
import ./tower { Tower }
import ./units { Position }

pub data TowerReport { widest_sway: Int, is_standing: Bool }

pub data Outcome {
  slips: List<Slip>,
  offsets: List<Position>,
  falls: List<Fall> = [],
  towers: List<TowerReport> = [],
  paper: Paper = Paper {},
  crank: Position,
  ticks: Int,  // until the script had ended and everything was at rest
}

const max_slips = 1_000_000

// `capacity` is how many slips the run may have. Tests pass a smaller one.
pub fn run(exhibit: Exhibit, capacity: Size = max_slips) -> Outcome fails Stop {
  proved require exhibit.is_placed()

  // Each block's final offset is the exact sum of its movements in the catalog.
  claim if succeeds {
    result.offsets.size == exhibit.blocks.size
      and every block, offset in result.offsets { offset == total_moved(result.slips, block) }
  }

  // The catalog is in order, and no two of its slips overlap.
  claim if succeeds { is_in_order(result.slips) }

  // It has one entry for each slip that stepping would give, and all that the entry says is true.
  claim if succeeds {
    result.slips.map(slip => slip.onset.tick) == onset_ticks(exhibit, result.ticks)
      and every slip in result.slips { is_true_entry(exhibit, slip) }
  }

  // The crank ends where the script's last leg does, and no sooner.
  spec script_end = time_after(exhibit.actions, exhibit.actions.size)
  claim if succeeds {
    result.crank == place_after(exhibit.actions, exhibit.actions.size)
      and result.ticks >= script_end
  }

  // The blocks end where stepping would leave them.
  claim if succeeds {
    every i, block in blocks_at(exhibit, result.ticks) { result.offsets.get(i) == block.offset }
  }

  // So do the towers and the pens.
  claim if succeeds {
    shaking_at(exhibit, exhibit.actions.size, result.ticks) is some(shaking)
      and result.falls == shaking.falls
      and result.paper == shaking.into_paper()
      and result.towers.size == shaking.towers.size
      and every i, tower in shaking.towers {
        result.towers[i].widest_sway == tower.widest_sway
          and result.towers[i].is_standing == tower.is_standing
      }
  }

  // No slip is blamed for a fall unless it's the last to have shaken that tower.
  claim if succeeds {
    every fall in result.falls { is_truly_blamed(exhibit, fall) }
  }

  // The run is stopped if stepping would wreck a block, or begin one slip too many...
  claim if succeeds {
    result.slips.size <= capacity
      and every tick in 1..=result.ticks { not is_wrecked_at(exhibit, tick) }
  }

  // ...and only then. It gives the first such tick, the reason, and the last stroke to have begun.
  claim if fails Stop(stop) {
    is_true_stop(exhibit, capacity, stop)
      and is_last_stroke(exhibit.actions, stop.stroke, stop.tick)
  }

  // The run ends in the first tick, from the script's end on, in which everything is at rest.
  claim if succeeds {
    is_at_rest(exhibit, result.ticks)
      and every tick in script_end..result.ticks { not is_at_rest(exhibit, tick) }
  }

  // No tower sways or falls unless its own block has broken loose...
  claim every i, design in exhibit.towers {
    if succeeds and has_stayed(exhibit, design.block, result.ticks) {
      result.towers.get(i) == TowerReport { widest_sway: 0, is_standing: true }
        and every fall in result.falls { fall.tower != i }
    }
  }

  // ...and if nothing slips, no pen draws anything.
  claim if succeeds and result.slips.is_empty() {
    every trace in result.paper.traces { trace.is_empty() }
  }

  var machine = Machine {
    exhibit: proof_only(exhibit),
    capacity,
    row: Row.new(exhibit.blocks),
    catalog: Catalog.new(exhibit.blocks.size),
    shaking: Shaking.new(exhibit),
  }

  for i, action in exhibit.actions {
    invariant machine.is_cataloged() and machine.is_in_step() and machine.exhibit == exhibit
    invariant machine.begun == i and machine.now == time_after(exhibit.actions, i)
    invariant machine.crank == place_after(exhibit.actions, i) and machine.knows_stroke()

    proof stepping.each_leg_is_scripted(exhibit, i)
    proof stepping.time_runs_forward(exhibit.actions, i + 1)
    machine.begun = proof_only(i + 1)
    match action {
      :leg(to, duration) => {
        if to != machine.crank { machine.stroke = i }
        machine.run_leg(to, duration)
      }
      :rebuild => machine.shaking.rebuild(machine.row.blocks)
      :sediment(_) | :erode(_) => {}  // Only a trench's log depends on the ground.
    }
  }

  while machine.slip is not none {
    invariant machine.is_cataloged() and machine.is_in_step() and machine.exhibit == exhibit
    invariant machine.begun == exhibit.actions.size and machine.now >= script_end
    invariant every tick in script_end..machine.now { is_slipping_at(exhibit, tick) }
    invariant machine.crank == place_after(exhibit.actions, exhibit.actions.size)
    invariant machine.knows_stroke()

    proof stepping.crank_stays_put(exhibit, machine.now + 1)
    machine.tick(machine.crank)
  }

  spec last_slip_end = machine.now
  spec ringing = machine.shaking
  machine.now += machine.shaking.ring_down(machine.row.blocks, machine.now, Int.max_value())
  proof {
    // The crank stays put while the last swaying dies away, so those ticks are quiet too.
    prove every tick in last_slip_end + 1..=machine.now {
      crank_at(exhibit, tick) == machine.crank
    } by {
      stepping.crank_stays_put(exhibit, tick)
    }

    stepping.quiet_stretch(exhibit, last_slip_end, machine.now)
    stepping.rings_down(exhibit, machine.begun, ringing, last_slip_end, machine.now - last_slip_end)

    // Stepping shakes nothing without a cause, so neither has the machine.
    prove every i, design in exhibit.towers {
      if has_stayed(exhibit, design.block, machine.now) {
        machine.shaking.towers.get(i) == Tower.new(design)
          and every fall in machine.shaking.falls { fall.tower != i }
      }
    } by {
      stepping.towers_wait(exhibit, machine.begun, machine.now, i)
    }

    stepping.falls_are_blamed(exhibit, machine.begun, machine.now)
    if machine.catalog.slips.is_empty() {
      stepping.nothing_shakes_first(exhibit, machine.begun, machine.now)
    }
  }

  Outcome {
    slips: machine.catalog.slips,
    offsets: machine.row.blocks.map(block => block.offset),
    falls: machine.shaking.falls,
    towers: machine.shaking.towers.map(tower => TowerReport {
      widest_sway: tower.widest_sway,
      is_standing: tower.is_standing,
    }),
    paper: (take machine.shaking).into_paper(),
    crank: machine.crank,
    ticks: machine.now,
  }
}

type Machine {
  // Only claims read these: the exhibit, and how many of its actions have begun.
  exhibit: ProofOnly<Exhibit>,
  begun: ProofOnly<Int> = proof_only(0),

  capacity: Size,  // in slips
  row: Row,
  catalog: Catalog,
  shaking: Shaking,
  crank: Position = 0,
  now: Int = 0,
  slip: Onset? = none,  // the one that's under way
  stroke: Size = 0,     // the latest action to have moved the crank
}

// Once anything can move, `stroke` is the last among the actions that have begun.
spec fn Machine.knows_stroke(self) -> Bool {
  actions = @exhibit.actions
  (every later in @stroke + 1..@begun { not is_stroke(actions, later) })
    and (@slip is none or is_stroke(actions, @stroke) and time_after(actions, @stroke) < @now)
}

// The catalog has the slips that have ended. Between slips, it accounts for every block's offset.
spec fn Machine.is_cataloged(self) -> Bool {
  if @catalog.offsets.size != @row.blocks.size { return false }
  if @catalog.slips.size + Int(@slip is not none) > @capacity { return false }
  if @slip is some(onset) {
    onset.tick <= @now and every slip in @catalog.slips { end_of(slip) < onset.tick }
  } else {
    (every slip in @catalog.slips { end_of(slip) <= @now })
      and every i, block in @row.blocks { block.offset == @catalog.offsets[i] }
  }
}

// Everything is as stepping through every tick would have left it.
spec fn Machine.is_in_step(self) -> Bool {
  @now >= 0 and @is_row_in_step() and @is_catalog_in_step() and @is_shaking_in_step()
}

spec fn Machine.is_row_in_step(self) -> Bool {
  @row.blocks == blocks_at(@exhibit, @now)
    and (@slip is not none) == is_slipping_at(@exhibit, @now)
    and (@slip is not none or all_hold(@row.blocks, @crank))
    and every tick in 1..=@now { not is_wrecked_at(@exhibit, tick) }
}

spec fn Machine.is_catalog_in_step(self) -> Bool {
  if not every slip in @catalog.slips { is_true_entry(@exhibit, slip) } { return false }
  listed = @catalog.slips.map(slip => slip.onset.tick)
  onset = @slip else return listed == onset_ticks(@exhibit, @now)
  listed + [onset.tick] == onset_ticks(@exhibit, @now)
    and is_true_onset(@exhibit, onset)
    and (every tick in onset.tick..=@now { is_slipping_at(@exhibit, tick) })
    and every i, block in blocks_at(@exhibit, onset.tick - 1) {
      @catalog.offsets.get(i) == block.offset
    }
}

spec fn Machine.is_shaking_in_step(self) -> Bool {
  0 <= @begun <= @exhibit.actions.size
    and @now >= time_after(@exhibit.actions, @begun - 1)
    and shaking_at(@exhibit, @begun, @now) == @shaking
    and (@now > 0 or @shaking.is_still())  // So the last ring-down can't use up its ticks.
}

// Whether it's still in the same action of the same run.
spec fn Machine.is_same_action(self, before: Machine) -> Bool {
  @exhibit == before.exhibit
    and @capacity == before.capacity
    and @begun == before.begun
    and @stroke == before.stroke
}

fn Machine.is_quiet(self) -> Bool { @slip is none and @row.is_asleep(@crank) }

fn Machine.stop(self, reason: Reason) -> Stop { Stop { reason, tick: @now, stroke: @stroke } }

fn Machine.run_leg(edit self, to: Position, duration: LegTicks) {
  proved require @is_cataloged() and @is_in_step()
  proved require is_scripted(@exhibit, Leg { from: @crank, to, duration }, @now)
  claim @is_same_action(old self)
  claim if succeeds { @is_in_step() }
  claim if fails Stop(stop) {
    is_true_stop(@exhibit, @capacity, stop) and stop.tick == @now and stop.stroke == @stroke
  }

  claim if succeeds { @is_cataloged() and @row.blocks.size == old @row.blocks.size }

  claim if fails { old @now < @now <= old @now + duration }

  // Nothing happens in a wait, unless a slip was under way.
  claim if old @slip is none and to == old @crank { succeeds and @slip is none }

  // However much is skipped, the crank and the clock end up where the script says.
  claim if succeeds { @crank == to and @now == old @now + duration }

  var crank = Crank.new(Leg { from: @crank, to, duration })
  while crank.ticks_left() > 0 {
    // The clock keeps step with the crank, whether a tick is run or skipped.
    invariant @crank == crank.position() and @now == old @now + crank.elapsed

    // Neither way takes the machine out of step.
    invariant @is_in_step()

    if @is_quiet() { @skip_quiet(edit crank) }
    if crank.ticks_left() == 0 { break }
    crank.tick()
    @tick(crank.position())
  }
}

// Jumps to the last tick before a block breaks loose, or else to the end of the leg.
fn Machine.skip_quiet(edit self, edit crank: Crank) {
  proved require @is_quiet() and @crank == crank.position()
  proved require @is_in_step() and is_scripted(@exhibit, crank.leg, @now - crank.elapsed)
  claim @is_in_step() and @is_same_action(old self)

  // Every block holds in every tick that's skipped, so stepping through them would have changed
  // nothing in the row, and begun no slip.
  claim every tick in old crank.elapsed..=crank.elapsed {
    all_hold(@row.blocks, position_at(crank.leg, tick))
  }

  claim @row == old @row and @catalog == old @catalog and @slip is none
  claim crank.leg == old crank.leg and @crank == crank.position()
  claim @now - old @now == crank.elapsed - old crank.elapsed >= 0

  ticks = crank.ticks_inside(@row.calm)
  proof stepping.quiet_stretch(@exhibit, @now, @now + ticks)
  proof stepping.rings_down(@exhibit, @begun, @shaking, @now, ticks)
  _used = @shaking.ring_down(@row.blocks, @now, ticks)
  crank.skip(ticks)
  @crank = crank.position()
  @now += ticks
  proof stepping.stays_still(old @shaking, @row.blocks, old @now, _used, ticks)
}

fn Machine.tick(edit self, crank: Position) {
  proved require @is_cataloged() and @is_in_step() and crank == crank_at(@exhibit, @now + 1)
  claim @is_same_action(old self)
  claim if succeeds { @is_in_step() }
  claim if fails Stop(stop) {
    is_true_stop(@exhibit, @capacity, stop) and stop.tick == @now and stop.stroke == @stroke
  }

  claim if succeeds { @is_cataloged() and @row.blocks.size == old @row.blocks.size }
  claim @crank == crank and @now == old @now + 1

  // A slip is under way exactly when some block is sliding or overloaded, and it's dated from the
  // first such tick.
  claim if succeeds { (@slip is none) == all_hold(old @row.blocks, crank) }
  claim if succeeds and old @slip is none and @slip is some(onset) { onset.tick == @now }

  @crank = crank
  @now += 1
  is_moving = @row.tick(crank) catch wreck { fail @stop(:wrecked(wreck)) }
  if is_moving and @slip is none {
    if @catalog.slips.size == @capacity { fail @stop(:catalog_full(@capacity, crank)) }
    block = @row.blocks.find_where(block => not block.is_stuck()) else panic("no block broke loose")
    @slip = Onset { tick: @now, crank, block }
    @shaking.mark_slip()
  } else if not is_moving and @slip is some(onset) {
    @catalog.record(onset, @now - onset.tick, @row.blocks)
    @slip = none
  }

  @shaking.tick(@row.blocks, is_moving, @now)
}
