// How often a fault goes, and how fast. Each figure is rounded once, from its exact value, and is
// none if there's too little to go on.
import big { Integer }
import ./units { Ticks, year }

pub data Figures {
  count: Size,
  since_last: Int?,
  mean: Int?,
  shortest: Int?,
  longest: Int?,
  spread: Int?,      // in percent
  slip_rate: i128?,  // in micrometres a year, which a jerk of a few ticks can take past an Int
}

// The earthquakes came in these ticks, in order, and add up to `offset`. The script ended at `end`.
pub fn figures(ticks: [Int], offset: Int, end: Ticks) -> Figures {
  claim result.count == ticks.size
  claim if ticks.last() is some(last) {
    result.since_last is some(age) and last + age == end
  } else {
    result.since_last is none
  }

  spec gaps = range_list(1, max(ticks.size, 1)).map(i => ticks[i] - ticks[i - 1])
  claim if gaps.is_empty() {
    result.mean is none and result.shortest is none and result.longest is none
  } else {
    result.mean is some(mean)
      and mean == gaps.sum() / gaps.size
      and result.shortest is some(shortest)
      and gaps.has(shortest)
      and result.longest is some(longest)
      and gaps.has(longest)
      and every gap in gaps { shortest <= gap <= longest }
  }

  claim if result.spread is some(percent) { is_spread(gaps, percent) } else { gaps.size < 2 }
  claim if result.slip_rate is some(rate) {
    end > 0 and rate == offset * year / end
  } else {
    end == 0
  }

  intervals = intervals_of(ticks)
  Figures {
    count: ticks.size,
    since_last: ticks.last().map(last => end - last),
    mean: if intervals.is_empty() { none } else { intervals.sum() / intervals.size },
    shortest: intervals.min(),
    longest: intervals.max(),
    spread: if intervals.size < 2 { none } else { spread(intervals) },
    slip_rate: if end == 0 { none } else { i128(offset) * year / end },
  }
}

fn intervals_of(ticks: [Int]) -> List<Int> {
  if ticks.is_empty() { return [] }
  List.filled_by(ticks.size - 1, i => ticks[i + 1] - ticks[i])
}

// Returns the sample standard deviation as a percentage of the mean. Squared, that's
//
//     10000 n (n squares - sum²) / ((n - 1) sum²)
//
// and rounding this down first doesn't change its root's whole part. The products outgrow an i128.
fn spread(intervals: [Int]) -> Int {
  proved require intervals.size >= 2
  claim is_spread(intervals, result)

  count = intervals.size
  sum = Integer.from_int(intervals.sum())
  squares = Integer.from_i128(intervals.sum(interval => i128(interval) * interval))
  scatter = squares.mul_int(count).sub(sum.mul(sum)).mul_int(count).mul_int(100 * 100)
  squared = scatter.div_rem_floor(sum.mul(sum).mul_int(count - 1))
    else panic("no two slips begin in the same tick")
  percent = (squared.quotient.to_int() else panic("it's at most 10000 times the count")).isqrt()
  proof {
    expand_deviations(intervals, count, sum.value())
    prove squares.value() == intervals.sum(interval => interval * interval)
    prove scatter.value() == 100 * 100 * deviations(intervals)
    divisor = (count - 1) * sum.value() * sum.value()
    root_of_quotient(scatter.value(), divisor, squared.quotient.value(), percent)
  }

  percent
}

// The sum of the squared deviations from the mean. Each is multiplied by the count, to be whole.
spec fn deviations(intervals: [Int]) -> Int {
  count = intervals.size
  sum = intervals.sum()
  intervals.sum(interval => (count * interval - sum) * (count * interval - sum))
}

// Whether the standard deviation is at least that percentage of the mean, and under one more. Both
// sides are squared, and the mean times the count is the sum.
spec fn is_spread(intervals: [Int], percent: Int) -> Bool {
  unit = (intervals.size - 1) * intervals.sum() * intervals.sum()
  intervals.size >= 2
    and percent >= 0
    and percent * percent * unit
      <= 100 * 100 * deviations(intervals)
      < (percent + 1) * (percent + 1) * unit
}

proof fn expand_deviations(intervals: [Int], scale: Int, centre: Int) {
  claim intervals.sum(interval => (scale * interval - centre) * (scale * interval - centre))
    == scale * scale * intervals.sum(interval => interval * interval)
      - 2 * scale * centre * intervals.sum()
      + intervals.size * centre * centre

  if not intervals.is_empty() {
    expand_deviations(intervals[..intervals.size - 1], scale, centre)
  }
}

proof fn root_of_quotient(dividend: Int, divisor: Int, quotient: Int, root: Int) {
  require divisor > 0, quotient * divisor <= dividend < (quotient + 1) * divisor
  require root * root <= quotient < (root + 1) * (root + 1)
  claim root * root * divisor <= dividend < (root + 1) * (root + 1) * divisor
}
