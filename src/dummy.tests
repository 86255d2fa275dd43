// Makes up slips, for tests that need some without running the machine.
import ./catalog { Movement, Onset, Slip }

// Each pair is a block, and how far the slip moves it.
pub fn slip(pairs: [(Size, Int)], tick: Int = 1) -> Slip {
  Slip {
    onset: Onset { tick, crank: 0, block: 0 },
    duration: 1,
    movements: pairs.map(((block, distance)) => Movement { block, distance }),
  }
}

// Makes a slip from each list of distances, which has one for every block.
pub fn slips_of(table: [List<Int>]) -> List<Slip> {
  table.map(distances => {
    pairs = List.filled_by(distances.size, block => (Size(block), distances[block]))
    slip(pairs.filter(((_, distance)) => distance != 0))
  })
}
