// Everything that rides on the blocks, and the drum that records it. All of it is shaken by the
// blocks, and doesn't push back.
import ./block { Block }
import ./drum { Drum, Paper }
import ./exhibit { Exhibit }
import ./pendulum { Pendulum }
import ./tower { Tower }

const seismograph_period = 200
const seismograph_damping = 7

type Seismograph { block: Size, pendulum: Pendulum }

// `slip` is the number of the slip that felled it, counting from 1.
pub data Fall { tower: Size, tick: Int, slip: Int }

// The drum has a pen for each seismograph, and then one for each tower.
pub type Shaking {
  seismographs: List<Seismograph>,
  pub readonly towers: List<Tower>,
  pub readonly falls: List<Fall> = [],
  pub readonly slip_count: Int = 0,  // how many have begun
  drum: Drum,
}

pub fn Shaking.new(exhibit: Exhibit) -> Shaking {
  claim result.towers.size == exhibit.towers.size
    and every i, tower in result.towers { tower == Tower.new(exhibit.towers[i]) }
  claim result.seismographs.size == exhibit.pens.size
    and every i, seismograph in result.seismographs { seismograph.block == exhibit.pens[i] }
  claim result.is_still() and result.falls.is_empty() and result.slip_count == 0

  pendulum = Pendulum.new(seismograph_period, seismograph_damping)
  Shaking {
    seismographs: exhibit.pens.map(block => Seismograph { block, pendulum }),
    towers: exhibit.towers.map(design => Tower.new(design)),
    drum: Drum.new(exhibit.drum_turn, exhibit.pens.size + exhibit.towers.size),
  }
}

pub fn Shaking.is_still(self) -> Bool {
  @seismographs.all(seismograph => seismograph.pendulum.is_still())
    and @towers.all(tower => tower.is_still())
}

pub fn Shaking.mark_slip(edit self) {
  claim self == Shaking { ..old self, slip_count: old @slip_count + 1, drum: @drum }

  @slip_count += 1
  @drum.mark_slip()
}

pub spec fn are_stuck(blocks: [Block]) -> Bool {
  every block in blocks { block.is_stuck() }
}

// What tick `now` does: each seismograph and tower is shaken by its own block and no other, and
// each tower that falls is listed.
spec fn Shaking.becomes(self, after: Shaking, blocks: [Block], now: Int) -> Bool {
  after.seismographs.size == @seismographs.size
    and after.towers.size == @towers.size
    and after.slip_count == @slip_count
    and (every i, before in @seismographs { before.becomes(after.seismographs[i], blocks) })
    and (every i, before in @towers { rides(before, after.towers[i], blocks, @slip_count) })
    and after.falls == @falls + new_falls(@towers, after.towers, @towers.size, now)
}

spec fn Seismograph.becomes(self, after: Seismograph, blocks: [Block]) -> Bool {
  block = blocks.get(@block) else return after == self
  after.block == @block and @pendulum.ticked(block) == after.pendulum
}

spec fn rides(before: Tower, after: Tower, blocks: [Block], slip: Int) -> Bool {
  block = blocks.get(before.design.block) else return after == before
  before.becomes(after, block, slip)
}

// A fall for each of the first `count` towers that was standing, and now isn't.
spec fn new_falls(before: [Tower], after: [Tower], count: Size, now: Int) -> [Fall] {
  claim every fall in result {
    before.get(fall.tower)?.is_standing == true
      and after.get(fall.tower)?.is_standing == false
      and fall.tick == now
      and after.get(fall.tower)?.last_slip == fall.slip
  }

  if count == 0 or count > before.size or count > after.size { return [] }
  i = count - 1
  has_fallen = before[i].is_standing and not after[i].is_standing
  fall = Fall { tower: i, tick: now, slip: after[i].last_slip }
  new_falls(before, after, i, now) + if has_fallen { [fall] } else { [] }
}

// Runs the tick whose number is `now`, after the blocks have run it. The drum only turns while
// something moves.
pub fn Shaking.tick(edit self, blocks: [Block], is_slipping: Bool, now: Int) {
  proved require is_slipping or are_stuck(blocks)
  claim (old self).becomes(self, blocks, now)

  if is_slipping or not @is_still() { @shake(blocks, now) }
}

fn Shaking.shake(edit self, blocks: [Block], now: Int) {
  claim (old self).becomes(self, blocks, now)

  // A tower that's at rest stays so while its own block is stuck, whatever the others do.
  claim every i, tower in old @towers {
    if tower.is_still() and blocks.get(tower.design.block) is some(block) and block.is_stuck() {
      @towers[i] == tower
    }
  }

  for i, edit seismograph in @seismographs {
    seismograph.pendulum.tick(blocks[seismograph.block])
    @drum.draw(i, seismograph.pendulum.sway())
  }

  for i, edit tower in @towers {
    is_pen_down = tower.is_standing
    if tower.tick(blocks[tower.design.block], @slip_count) {
      @falls.push(Fall { tower: i, tick: now, slip: tower.last_slip })
    }

    if is_pen_down { @drum.draw(@seismographs.size + i, tower.sway()) }
  }

  @drum.advance()
}

// What `start` becomes in the `count` ticks that follow `now`, with every block stuck.
pub spec fn rung(start: Shaking, blocks: [Block], now: Int, count: Int) -> Shaking? {
  require are_stuck(blocks) and now >= 0

  if count <= 0 { return start }
  (try rung(start, blocks, now, count - 1)).ticked(blocks, false, try Int.of(now + count))
}

// Runs on from `now` with every block stuck, until nothing sways or the ticks are used up. Returns
// how many it ran. Any more would have changed nothing.
pub fn Shaking.ring_down(edit self, blocks: [Block], now: Int, ticks: Int) -> Int {
  proved require are_stuck(blocks) and now >= 0 and ticks >= 0
  claim 0 <= result <= ticks and (result == ticks or @is_still())
  claim rung(old self, blocks, now, result) == self
  claim every count in 0..result {
    rung(old self, blocks, now, count) is some(earlier) and not earlier.is_still()
  }

  var used = 0
  while used < ticks and not @is_still() {
    invariant 0 <= used <= ticks and rung(old self, blocks, now, used) == self

    used += 1
    @shake(blocks, now + used)
  }

  used
}

pub fn Shaking.rebuild(edit self, blocks: [Block]) {
  claim @seismographs == old @seismographs and @falls == old @falls and @drum == old @drum
  claim @towers.size == old @towers.size and @slip_count == old @slip_count
  claim every i, before in old @towers {
    blocks.get(before.design.block) is some(block) and @towers[i] == before.rebuilt(block)
  }

  for edit tower in @towers { tower.rebuild(blocks[tower.design.block]) }
}

pub fn Shaking.into_paper(take self) -> Paper { (take @drum).into_paper() }

// These return it as `mark_slip`, `tick` and `rebuild` leave it. Claims use them, as they can't
// edit, and to a claim each is none if the call would panic.
pub fn Shaking.marked(self) -> Shaking? {
  var next = self
  next.mark_slip()
  next
}

pub fn Shaking.ticked(self, blocks: [Block], is_slipping: Bool, now: Int) -> Shaking? {
  proved require is_slipping or are_stuck(blocks)
  claim if not is_slipping and @is_still() { result == self }
  claim if result is some(next) { @becomes(next, blocks, now) }

  var next = self
  next.tick(blocks, is_slipping, now)
  next
}

pub fn Shaking.rebuilt(self, blocks: [Block]) -> Shaking? {
  var next = self
  next.rebuild(blocks)
  next
}
