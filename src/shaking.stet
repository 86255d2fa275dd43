// Everything that rides on the blocks. It's shaken by them, and doesn't push back.
import ./block { Block }
import ./exhibit { Exhibit }
import ./tower { Tower }

pub data Fall { tower: Size, tick: Int }

pub type Shaking { pub readonly towers: List<Tower>, pub readonly falls: List<Fall> = [] }

pub fn Shaking.new(exhibit: Exhibit) -> Shaking {
  Shaking { towers: exhibit.towers.map(design => Tower.new(design)) }
}

fn Shaking.is_still(self) -> Bool { @towers.all(tower => tower.is_still()) }

// Runs the tick whose number is `now`, after the blocks have run it.
pub fn Shaking.tick(edit self, blocks: [Block], now: Int) {
  for i, edit tower in @towers {
    if tower.tick(blocks[tower.design.block]) { @falls.push(Fall { tower: i, tick: now }) }
  }
}

// Runs on from `now` with every block stuck, until nothing sways or the ticks are used up. Returns
// how many it ran. Any more would have changed nothing.
pub fn Shaking.ring_down(edit self, blocks: [Block], now: Int, ticks: Int) -> Int {
  var used = 0
  while used < ticks and not @is_still() {
    used += 1
    @tick(blocks, now + used)
  }

  used
}

pub fn Shaking.rebuild(edit self, blocks: [Block]) {
  for edit tower in @towers { tower.rebuild(blocks[tower.design.block]) }
}
