// The catalog of slips.
import ./block { Block }
import ./units { Position }

// How a slip began: its first tick, where the crank was, and the first block to break loose.
pub data Onset { tick: Int, crank: Position, block: Size }

pub data Movement { block: Size, distance: Int }

// The movements are in the row's order, and leave out blocks that ended where they began.
pub data Slip { onset: Onset, duration: Int, movements: List<Movement> }

spec fn moved(movements: [Movement], block: Int) -> Int {
  movements.sum(movement => if movement.block == block { movement.distance } else { 0 })
}

pub spec fn total_moved(slips: [Slip], block: Int) -> Int {
  slips.sum(slip => moved(slip.movements, block))
}

// `offsets` has where the latest slip left each block.
pub type Catalog { pub readonly slips: List<Slip>, pub readonly offsets: List<Position> }
  claim every block, offset in @offsets { offset == total_moved(@slips, block) }

pub fn Catalog.new(block_count: Size) -> Catalog {
  claim result.offsets.size == block_count and every offset in result.offsets { offset == 0 }

  Catalog { slips: [], offsets: List.filled(block_count, 0) }
}

// Adds a slip that has just ended, and has left the blocks as given.
pub fn Catalog.record(edit self, onset: Onset, duration: Int, blocks: [Block]) {
  require blocks.size == @offsets.size
  claim @offsets.size == blocks.size and every i, block in blocks { @offsets[i] == block.offset }

  @slips.push(Slip { onset, duration, movements: movements_from(@offsets, blocks) })
  for i, block in blocks { @offsets[i] = block.offset }
}

fn movements_from(offsets: [Position], blocks: [Block]) -> List<Movement> {
  require blocks.size == offsets.size
  claim every i, block in blocks { offsets[i] + moved(result, i) == block.offset }

  var movements = List<Movement>()
  for i, block in blocks {
    invariant every j in 0..blocks.size {
      moved(movements, j) == if j < i { blocks[j].offset - offsets[j] } else { 0 }
    }

    distance = block.offset - offsets[i]
    if distance != 0 { movements.push(Movement { block: i, distance }) }
  }

  movements
}
