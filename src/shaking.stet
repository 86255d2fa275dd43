// Everything that rides on the blocks, and the drum that records it. All of it is shaken by the
// blocks, and doesn't push back.
import ./block { Block }
import ./drum { Drum, Paper }
import ./exhibit { Exhibit }
import ./pendulum { Pendulum }
import ./tower { Tower }

const seismograph_period = 200
const seismograph_damping = 7

type Seismograph { block: Size, pendulum: Pendulum }

pub data Fall { tower: Size, tick: Int }

// The drum has a pen for each seismograph, and then one for each tower.
pub type Shaking {
  seismographs: List<Seismograph>,
  pub readonly towers: List<Tower>,
  pub readonly falls: List<Fall> = [],
  drum: Drum,
}

pub fn Shaking.new(exhibit: Exhibit) -> Shaking {
  pendulum = Pendulum.new(seismograph_period, seismograph_damping)
  Shaking {
    seismographs: exhibit.pens.map(block => Seismograph { block, pendulum }),
    towers: exhibit.towers.map(design => Tower.new(design)),
    drum: Drum.new(exhibit.drum_turn, exhibit.pens.size + exhibit.towers.size),
  }
}

fn Shaking.is_still(self) -> Bool {
  @seismographs.all(seismograph => seismograph.pendulum.is_still())
    and @towers.all(tower => tower.is_still())
}

pub fn Shaking.mark_slip(edit self) { @drum.mark_slip() }

// Runs the tick whose number is `now`, after the blocks have run it. The drum only turns while
// something moves.
pub fn Shaking.tick(edit self, blocks: [Block], is_slipping: Bool, now: Int) {
  if is_slipping or not @is_still() { @shake(blocks, now) }
}

fn Shaking.shake(edit self, blocks: [Block], now: Int) {
  for i, edit seismograph in @seismographs {
    seismograph.pendulum.tick(blocks[seismograph.block])
    @drum.draw(i, seismograph.pendulum.sway())
  }

  for i, edit tower in @towers {
    if not tower.is_standing { continue }  // Its pen is lifted.
    if tower.tick(blocks[tower.design.block]) { @falls.push(Fall { tower: i, tick: now }) }
    @drum.draw(@seismographs.size + i, tower.sway())
  }

  @drum.advance()
}

// Runs on from `now` with every block stuck, until nothing sways or the ticks are used up. Returns
// how many it ran. Any more would have changed nothing.
pub fn Shaking.ring_down(edit self, blocks: [Block], now: Int, ticks: Int) -> Int {
  var used = 0
  while used < ticks and not @is_still() {
    used += 1
    @shake(blocks, now + used)
  }

  used
}

pub fn Shaking.rebuild(edit self, blocks: [Block]) {
  for edit tower in @towers { tower.rebuild(blocks[tower.design.block]) }
}

pub fn Shaking.into_paper(take self) -> Paper { (take @drum).into_paper() }
