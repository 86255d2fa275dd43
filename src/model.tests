// A plain version of the machine. It visits every block in every tick, skips nothing, adds up each
// slip's movements as they happen, and calls none of the real code.
import ./block { Settings }
import ./catalog { Movement, Onset, Slip }
import ./drum { Ink, Paper }
import ./exhibit { Exhibit }
import ./machine { Outcome, TowerReport }
import ./shaking { Fall }
import ./stop { Reason, Stop }
import ./units { Position }

const unit = 1 << 36

// Its lean and speed are measured from its block, in 2^-20 µm.
type Weight { period: Int, damping: Int, lean: Int = 0, speed: Int = 0, block_speed: Int = 0 }

fn Weight.swing(edit self, block_speed: Int, is_block_stuck: Bool) {
  frequency = 26_986_075_409 / @period
  spring = i128(frequency * frequency / (1 << 32)) * i128(@lean)
  drag = i128(2 * @damping * frequency / 100) * i128(@speed)
  @speed += @block_speed - block_speed - Int((spring + drag) >> 32)
  @block_speed = block_speed
  @lean += @speed
  if is_block_stuck and @sway().abs() < 100 and @speed.abs() < frequency * 100 / (1 << 12) {
    @lean = 0
    @speed = 0
  }
}

fn Weight.sway(self) -> Int { @lean / (1 << 20) }

fn Weight.is_moving(self) -> Bool { @lean != 0 or @speed != 0 or @block_speed != 0 }

type Model {
  exhibit: Exhibit,
  capacity: Size,
  offsets: List<Position>,
  momenta: List<Int>,
  slid: List<i128>,       // since the block broke loose, in 2^-36 µm
  moved: List<Int>,       // in the current slip
  last_slips: List<Int>,  // the number of the latest that each block has slid in
  weights: List<Weight>,
  towers: List<TowerReport>,
  falls: List<Fall> = [],
  seismographs: List<Weight>,
  paper: Paper,
  paper_ticks: Int = 0,
  crank: Int = 0,
  stroke: Size = 0,
  now: Int = 0,
  onset: Onset? = none,
  slips: List<Slip> = [],
}

fn Model.stop(self, reason: Reason) -> Stop { Stop { reason, tick: @now, stroke: @stroke } }

fn Model.load(self, i: Int) -> Int {
  blocks = @exhibit.blocks
  var load = blocks[i].spring * (@crank - @offsets[i])
  if i > 0 { load += blocks[i - 1].link * (@offsets[i - 1] - @offsets[i]) }
  if i + 1 < blocks.size { load += blocks[i].link * (@offsets[i + 1] - @offsets[i]) }
  load
}

fn speed(block: Settings, momentum: Int) -> Int { momentum * (unit / (1000 * block.mass)) }

fn nearest_micrometre(slid: i128) -> Int { Int((slid + unit / 2) >> 36) }

fn Model.slide(edit self, i: Int, load: Int) {
  block = @exhibit.blocks[i]
  direction = @momenta[i].sign()
  pushed = @momenta[i] + load
  @momenta[i] = pushed.sign() * max(pushed.abs() - block.grip * block.sliding / 100, 0)
  if @momenta[i] == 0 or (@momenta[i].sign() != direction and load.abs() <= block.grip) {
    @momenta[i] = 0
    @slid[i] = 0
    return
  }

  if @momenta[i].abs() > 10_000 * 1_000_000_000 { fail @stop(:wrecked(:too_fast)) }
  before = nearest_micrometre(@slid[i])
  @slid[i] += speed(block, @momenta[i])
  step = nearest_micrometre(@slid[i]) - before
  if (@offsets[i] + step).abs() > 1000 * 1_000_000_000 { fail @stop(:wrecked(:off_track)) }
  @offsets[i] += step
  @moved[i] += step
}

fn Model.block_speed(self, i: Int) -> Int {
  speed(@exhibit.blocks[i], @momenta[i]).floor_div(1 << 16)
}

fn Model.dot(self) -> Int { @paper_ticks * 128 / @exhibit.drum_turn }

fn Model.draw(edit self, pen: Int, sway: Int) {
  dot = @dot()
  edit ink = @paper.traces[pen][dot]
  ink = Ink { low: min(ink.low, sway), high: max(ink.high, sway) }
}

fn Model.shake(edit self, is_slipping: Bool) {
  is_turning = is_slipping or @is_shaking()
  dots = @dot() + 1
  if is_turning {
    for edit trace in @paper.traces { trace.grow_to(dots, drum.blank) }
  }

  for i, block in copy @exhibit.pens {
    @seismographs[i].swing(@block_speed(block), @momenta[block] == 0)
    if is_turning { @draw(i, @seismographs[i].sway()) }
  }

  for i, design in copy @exhibit.towers {
    if not @towers[i].is_standing { continue }
    @weights[i].swing(@block_speed(design.block), @momenta[design.block] == 0)
    if is_turning { @draw(@seismographs.size + i, @weights[i].sway()) }
    sway = @weights[i].sway().abs()
    @towers[i].widest_sway = max(@towers[i].widest_sway, sway)
    if sway > design.limit {
      @towers[i].is_standing = false
      @falls.push(Fall { tower: i, tick: @now, slip: @last_slips[design.block] })
    }
  }

  if is_turning { @paper_ticks += 1 }
}

fn Model.rebuild(edit self) {
  for i, design in @exhibit.towers {
    if @towers[i].is_standing { continue }
    @towers[i].is_standing = true
    @weights[i] = Weight {
      ..@weights[i],
      lean: 0,
      speed: 0,
      block_speed: @block_speed(design.block),
    }
  }
}

fn Model.is_shaking(self) -> Bool {
  for i, weight in @weights {
    if @towers[i].is_standing and weight.is_moving() { return true }
  }

  @seismographs.any(weight => weight.is_moving())
}

fn Model.tick(edit self) {
  @now += 1
  loads = List.filled_by(@offsets.size, i => @load(i))
  var is_moving = false
  for i, load in loads {
    if @momenta[i] == 0 and load.abs() <= @exhibit.blocks[i].grip { continue }
    is_moving = true
    if @onset is none {
      @onset = Onset { tick: @now, crank: @crank, block: i }
      @paper.slip_dots.push(@dot())
    }

    @slide(i, load)
    @last_slips[i] = @slips.size + 1
  }

  if is_moving and @slips.size + 1 > @capacity { fail @stop(:catalog_full(@slips.size, @crank)) }
  @shake(is_moving)
  if not is_moving and @onset is some(onset) {
    all = List.filled_by(loads.size, i => Movement { block: i, distance: @moved[i] })
    movements = all.filter(movement => movement.distance != 0)
    @slips.push(Slip { onset, duration: @now - onset.tick, movements })
    @onset = none
    @moved.fill(0)
  }
}

pub fn run(exhibit: Exhibit, capacity: Size = 1_000_000) -> Outcome {
  zeros = List.filled(exhibit.blocks.size, 0)
  var model = Model {
    exhibit,
    capacity,
    offsets: List.filled(zeros.size, 0),
    momenta: zeros,
    slid: List.filled(zeros.size, i128(0)),
    moved: zeros,
    last_slips: zeros,
    seismographs: exhibit.pens.map(_ => Weight { period: 200, damping: 7 }),
    paper: Paper { traces: List.filled(exhibit.pens.size + exhibit.towers.size, List<Ink>()) },
    weights: exhibit.towers.map(tower => Weight { period: tower.period, damping: tower.damping }),
    towers: exhibit.towers.map(_ => TowerReport { widest_sway: 0, is_standing: true }),
  }

  for i, action in exhibit.actions {
    match action {
      :rebuild => model.rebuild()
      :sediment(_) | :erode(_) => {}
      :leg(to, duration) => {
        from = model.crank
        if to != from { model.stroke = i }
        for tick in 1..=duration {
          model.crank = from + (to - from) * tick / duration
          model.tick()
        }
      }
    }
  }

  while model.onset is not none or model.is_shaking() { model.tick() }
  Outcome {
    slips: model.slips,
    offsets: model.offsets,
    falls: model.falls,
    towers: model.towers,
    paper: model.paper,
    crank: model.crank,
    ticks: model.now,
  }
}
