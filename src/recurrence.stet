// How often a fault goes, and how fast. Each figure is rounded once, from its exact value, and is
// none if there's too little to go on.
import big { Integer }
import ./units { Ticks, year }

pub data Figures {
  count: Size,
  since_last: Int?,
  mean: Int?,
  shortest: Int?,
  longest: Int?,
  spread: Int?,      // in percent
  slip_rate: i128?,  // in micrometres a year, which a jerk of a few ticks can take past an Int
}

// The earthquakes came in these ticks, in order, and add up to `offset`. The script ended at `end`.
pub fn figures(ticks: [Int], offset: Int, end: Ticks) -> Figures {
  intervals = intervals_of(ticks)
  Figures {
    count: ticks.size,
    since_last: ticks.last().map(last => end - last),
    mean: if intervals.is_empty() { none } else { intervals.sum() / intervals.size },
    shortest: intervals.min(),
    longest: intervals.max(),
    spread: if intervals.size < 2 { none } else { spread(intervals) },
    slip_rate: if end == 0 { none } else { i128(offset) * year / end },
  }
}

fn intervals_of(ticks: [Int]) -> List<Int> {
  if ticks.is_empty() { return [] }
  List.filled_by(ticks.size - 1, i => ticks[i + 1] - ticks[i])
}

// Returns the sample standard deviation as a percentage of the mean. Squared, that's
//
//     10000 n (n squares - sum²) / ((n - 1) sum²)
//
// and rounding this down first doesn't change its root's whole part. The products outgrow an i128.
fn spread(intervals: [Int]) -> Int {
  count = intervals.size
  sum = Integer.from_int(intervals.sum())
  squares = Integer.from_i128(intervals.sum(interval => i128(interval) * interval))
  scatter = squares.mul_int(count).sub(sum.mul(sum)).mul_int(count).mul_int(100 * 100)
  squared = scatter.div_rem_floor(sum.mul(sum).mul_int(count - 1))
    else panic("no two slips begin in the same tick")
  (squared.quotient.to_int() else panic("it's at most 10000 times the count")).isqrt()
}
