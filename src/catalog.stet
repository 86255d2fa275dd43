// The catalog of slips.
import ./block { Block }
import ./units { Position }

// How a slip began: its first tick, where the crank was, and the first block to break loose.
pub data Onset { tick: Int, crank: Position, block: Size }

pub data Movement { block: Size, distance: Int }

// The movements are in the row's order, and leave out blocks that ended where they began.
pub data Slip { onset: Onset, duration: Int, movements: List<Movement> }

// Names the slips from one number to another, counting from 1.
pub fn slip_range(first: Int, last: Int) -> Text {
  if first == last { "slip {first}" } else { "slips {first} to {last}" }
}

pub spec fn moved(movements: [Movement], block: Int) -> Int {
  movements.sum(movement => if movement.block == block { movement.distance } else { 0 })
}

pub spec fn total_moved(slips: [Slip], block: Int) -> Int {
  slips.sum(slip => moved(slip.movements, block))
}

// Whether the movements name blocks of the row that did move, once each and in order.
pub spec fn is_tidy(movements: [Movement], block_count: Int) -> Bool {
  (every movement in movements { movement.block < block_count and movement.distance != 0 })
    and every i in 1..movements.size { movements[i - 1].block < movements[i].block }
}

// The first tick after a slip, in which every block holds again.
pub spec fn end_of(slip: Slip) -> Int { slip.onset.tick + slip.duration }

// Whether each slip takes some time, and has ended before the next one begins.
pub spec fn is_in_order(slips: [Slip]) -> Bool {
  (every slip in slips { slip.duration > 0 })
    and every i in 1..slips.size { end_of(slips[i - 1]) < slips[i].onset.tick }
}

// `offsets` has where the latest slip left each block.
pub type Catalog { pub readonly slips: List<Slip>, pub readonly offsets: List<Position> }
  claim every block, offset in @offsets { offset == total_moved(@slips, block) }
  claim is_in_order(@slips)

pub fn Catalog.new(block_count: Size) -> Catalog {
  claim result.offsets.size == block_count and every offset in result.offsets { offset == 0 }
  claim result.slips.is_empty()

  Catalog { slips: [], offsets: List.filled(block_count, 0) }
}

// Adds a slip that has just ended, and has left the blocks as given.
pub fn Catalog.record(edit self, onset: Onset, duration: Int, blocks: [Block]) {
  require blocks.size == @offsets.size
  proved require duration > 0 and every slip in @slips { end_of(slip) < onset.tick }
  claim @offsets.size == blocks.size and every i, block in blocks { @offsets[i] == block.offset }

  // The slip gets one entry, at the end, and the earlier ones stay as they were.
  claim @slips.last() is some(slip)
    and @slips == old @slips + [slip]
    and slip.onset == onset
    and slip.duration == duration
    and is_tidy(slip.movements, blocks.size)
    and every i, block in blocks { moved(slip.movements, i) == block.offset - (old @offsets)[i] }

  @slips.push(Slip { onset, duration, movements: movements_from(@offsets, blocks) })
  for i, block in blocks { @offsets[i] = block.offset }
}

fn movements_from(offsets: [Position], blocks: [Block]) -> List<Movement> {
  require blocks.size == offsets.size
  claim every i, block in blocks { offsets[i] + moved(result, i) == block.offset }
  claim is_tidy(result, blocks.size)

  var movements = List<Movement>()
  for i, block in blocks {
    invariant is_tidy(movements, i)
    invariant every j in 0..blocks.size {
      moved(movements, j) == if j < i { blocks[j].offset - offsets[j] } else { 0 }
    }

    distance = block.offset - offsets[i]
    if distance != 0 { movements.push(Movement { block: i, distance }) }
  }

  movements
}
