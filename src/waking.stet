// Works out which blocks have to be awake. A block may sleep while it holds and no neighbour is
// sliding, and the others are kept in runs.
import ./block { Block, tension }
import ./row_stepping { all_hold, holds }
import ./units { Position, Span }

// The blocks from `first` up to, but not including, `end`.
pub data Run { first: Size, end: Size }

pub spec fn covers(runs: [Run], i: Int) -> Bool {
  any run in runs { run.first <= i < run.end }
}

// Whether block i is in one of the runs, or next to one.
spec fn is_near(runs: [Run], i: Int) -> Bool {
  any run in runs { run.first - 1 <= i <= run.end }
}

// Whether block i holds wherever the crank is in that span.
pub spec fn holds_in(blocks: [Block], i: Int, span: Span) -> Bool {
  every crank: Position {
    if span.has(crank) { holds(blocks, i, crank) }
  }
}

// Whether the runs are in order, with a block between each and the next. Then one can be ticked
// without changing the loads in another.
pub spec fn are_apart(runs: [Run], block_count: Int) -> Bool {
  (every run in runs { run.first < run.end <= block_count }) and every k in 0..runs.size {
    every j in 0..k { runs[j].end < runs[k].first }
  }
}

// A block that slides at the edge of a run changes the load on a sleeper, so that one has to wake.
pub fn has_spread(blocks: [Block], run: Run) -> Bool {
  (run.first > 0 and not blocks[run.first].is_stuck())
    or (run.end < blocks.size and not blocks[run.end - 1].is_stuck())
}

// Looks at the blocks in these runs, and the one beyond each end. Those that hold may sleep, unless
// a neighbour is sliding. Returns the runs of the others, and the part of `calm` where the sleepers
// hold.
pub fn regroup(blocks: [Block], runs: [Run], calm: Span, crank: Position) -> (List<Run>, Span) {
  proved require (blocks.is_empty() or are_apart(runs, blocks.size)) and calm.has(crank)
  proved require every i in 0..blocks.size { is_near(runs, i) or holds_in(blocks, i, calm) }
  claim are_apart(result.0, blocks.size) and result.1.has(crank)
  claim every i in 0..blocks.size { covers(result.0, i) or holds_in(blocks, i, result.1) }
  claim if all_hold(blocks, crank) { result.0.is_empty() }

  var awake = List<Run>(), narrowed = calm
  for k, run in runs {
    for i in max(run.first - 1, 0)..min(run.end + 1, blocks.size) {
      invariant are_apart(awake, min(i + 1, blocks.size))
        and are_apart(awake, min(run.end + 1, blocks.size))
      invariant narrowed.has(crank) and if all_hold(blocks, crank) { awake.is_empty() }
      invariant every j in 0..blocks.size {
        i <= j <= run.end
          or is_near(runs[k + 1..], j)
          or covers(awake, j)
          or holds_in(blocks, j, narrowed)
      }

      if sleeping_span(blocks, i) is some(span) and span.has(crank) {
        narrowed = Span { low: max(narrowed.low, span.low), high: min(narrowed.high, span.high) }
      } else {
        wake(edit awake, i)
      }
    }
  }

  (awake, narrowed)
}

// Returns the crank positions at which block i holds, or none if it or a neighbour is sliding.
fn sleeping_span(blocks: [Block], i: Size) -> Span? {
  require i < blocks.size
  claim if result is some(span) {
    every crank: Position { span.has(crank) == holds(blocks, i, crank) }
  }

  claim if result is none {
    any block in blocks { not block.is_stuck() }
  }

  if not blocks[i].is_stuck() { return none }
  if i > 0 and not blocks[i - 1].is_stuck() { return none }
  if i + 1 < blocks.size and not blocks[i + 1].is_stuck() { return none }
  blocks[i].holding_span(tension(blocks, i) - tension(blocks, i - 1))
}

// Adds block i to runs that go no further than it.
fn wake(edit runs: List<Run>, i: Size) {
  proved require are_apart(runs, i + 1)
  claim are_apart(runs, i + 1) and covers(runs, i)
  claim every j: Int {
    if covers(old runs, j) { covers(runs, j) }
  }

  if edit runs.last() is some(last) and last.end >= i {
    last.end = i + 1
  } else {
    runs.push(Run { first: i, end: i + 1 })
  }
}
