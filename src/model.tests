// A plain version of the machine. It visits every block in every tick, skips nothing, adds up each
// slip's movements as they happen, and calls none of the real code.
import ./block { Settings }
import ./catalog { Movement, Onset, Slip }
import ./exhibit { Exhibit }
import ./machine { Outcome }
import ./units { Position }

const unit = 1 << 36

type Model {
  exhibit: Exhibit,
  offsets: List<Position>,
  momenta: List<Int>,
  slid: List<Int>,   // since the block broke loose, in 2^-36 µm
  moved: List<Int>,  // in the current slip
  crank: Int = 0,
  now: Int = 0,
  onset: Onset? = none,
  slips: List<Slip> = [],
}

fn Model.load(self, i: Int) -> Int {
  blocks = @exhibit.blocks
  var load = blocks[i].spring * (@crank - @offsets[i])
  if i > 0 { load += blocks[i - 1].link * (@offsets[i - 1] - @offsets[i]) }
  if i + 1 < blocks.size { load += blocks[i].link * (@offsets[i + 1] - @offsets[i]) }
  load
}

fn speed(block: Settings, momentum: Int) -> Int { momentum * (unit / (1000 * block.mass)) }

fn nearest_micrometre(slid: Int) -> Int { (slid + unit / 2).floor_div(unit) }

fn Model.slide(edit self, i: Int, load: Int) {
  block = @exhibit.blocks[i]
  direction = @momenta[i].sign()
  pushed = @momenta[i] + load
  @momenta[i] = pushed.sign() * max(pushed.abs() - block.grip * block.sliding / 100, 0)
  if @momenta[i] == 0 or (@momenta[i].sign() != direction and load.abs() <= block.grip) {
    @momenta[i] = 0
    @slid[i] = 0
    return
  }

  before = nearest_micrometre(@slid[i])
  @slid[i] += speed(block, @momenta[i])
  @offsets[i] += nearest_micrometre(@slid[i]) - before
  @moved[i] += nearest_micrometre(@slid[i]) - before
}

fn Model.tick(edit self) {
  @now += 1
  loads = List.filled_by(@offsets.size, i => @load(i))
  var is_moving = false
  for i, load in loads {
    if @momenta[i] == 0 and load.abs() <= @exhibit.blocks[i].grip { continue }
    is_moving = true
    if @onset is none { @onset = Onset { tick: @now, crank: @crank, block: i } }
    @slide(i, load)
  }

  if not is_moving and @onset is some(onset) {
    all = List.filled_by(loads.size, i => Movement { block: i, distance: @moved[i] })
    movements = all.filter(movement => movement.distance != 0)
    @slips.push(Slip { onset, duration: @now - onset.tick, movements })
    @onset = none
    @moved.fill(0)
  }
}

pub fn run(exhibit: Exhibit) -> Outcome {
  zeros = List.filled(exhibit.blocks.size, 0)
  var model = Model {
    exhibit,
    offsets: List.filled(zeros.size, 0),
    momenta: zeros,
    slid: zeros,
    moved: zeros,
  }

  for action in exhibit.actions {
    match action {
      :turn(to, duration) => {
        from = model.crank
        for tick in 1..=duration {
          model.crank = from + (to - from) * tick / duration
          model.tick()
        }
      }
    }
  }

  while model.onset is not none { model.tick() }
  Outcome { slips: model.slips, offsets: model.offsets, crank: model.crank, ticks: model.now }
}
