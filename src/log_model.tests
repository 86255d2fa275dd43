// A plain version of a trench's log. It notes the ground's height in every tick, and finds each
// figure by trying values in turn. Of the real code, it only uses what writes a number.
import ./catalog { Slip }
import ./exhibit { Exhibit }
import ./quantity { clock, thousandths }
import ./trench { Trench }

const year = 31_536_000_000

// Returns the lowest that the ground stands from each tick on, in whole micrometres.
fn levels(exhibit: Exhibit) -> List<Int> {
  var lowest: List<Int> = [0], height = i128(0), rate = i128(0)
  for action in exhibit.actions {
    match action {
      :leg(_, duration) => for _ in 0..duration {
        height += rate
        lowest.push(Int(height / year))
      }
      :sediment(speed) => rate = speed
      :erode(depth) => {
        height = max(height - i128(depth) * year, 0)
        surface = Int(height / year)
        for edit low in lowest { low = min(low, surface) }
      }
      :rebuild => {}
    }
  }

  lowest
}

// One slip, or a group that's dated by its last.
data Quake { first: Int, last: Int, tick: Int, offset: Int }

fn spread(intervals: [Int]) -> Int {
  // Each deviation is multiplied by the count, to keep it whole, and so the mean becomes the sum.
  sum = intervals.sum()
  deviations = intervals.sum(interval => i128((intervals.size * interval - sum).pow(2)))
  var percent = 0
  while i128((percent + 1) * sum) * ((percent + 1) * sum) * (intervals.size - 1)
      <= 10_000 * deviations {
    percent += 1
  }

  percent
}

fn column(heading: Str, quakes: [Quake], end: Int) -> List<Text> {
  var cells: List<Text> = [heading, "{quakes.size}", "-", "-", "-", "-", "-", "-"]
  var intervals = List<Int>()
  for i, quake in quakes {
    cells[2] = clock(end - quake.tick)
    if i > 0 { intervals.push(quake.tick - quakes[i - 1].tick) }
  }

  intervals.sort()
  if intervals.size >= 1 {
    cells[3] = clock(intervals.sum() / intervals.size)
    cells[4] = clock(intervals[0])
    cells[5] = clock(intervals[intervals.size - 1])
  }

  if intervals.size >= 2 { cells[6] = "{spread(intervals)}%" }
  if end > 0 {
    cells[7] = quantity.wide_thousandths(i128(quakes.sum(quake => quake.offset)) * year / end)
  }

  cells
}

// Returns a trench's log, without its heading or any blank lines, and with single spaces.
pub fn log(exhibit: Exhibit, slips: [Slip], trench: Trench) -> List<Text> {
  lowest = levels(exhibit)
  end = lowest.size - 1
  var quakes = List<Quake>(), groups = List<Quake>(), lines = List<Text>()
  for i, slip in slips {
    for movement in slip.movements {
      if movement.block != trench.block { continue }
      var quake = Quake {
        first: i + 1,
        last: i + 1,
        tick: slip.onset.tick,
        offset: movement.distance,
      }

      quakes.push(quake)
      if groups.last() is some(before)
          and lowest[quake.tick] < lowest[before.tick] + trench.thinnest_bed {
        quake.first = before.first
        quake.offset += before.offset
        _ = groups.pop()
      }

      groups.push(quake)
    }
  }

  if groups.is_empty() { lines.push("Nothing slipped here.") }
  events = groups.filter(group => group.offset >= trench.sees or group.offset <= -trench.sees)
  for i, group in reverse groups {
    name = if events.find(group) is some(at) { "Event {events.size - at}" } else { "Missed" }
    depth = thousandths(lowest[end] - lowest[group.tick])
    total = thousandths(groups[i..].sum(above => above.offset))
    numbers = if group.first == group.last {
      " {group.last}"
    } else {
      "s {group.first} to {group.last}"
    }

    lines.push(
      "{name}: {depth} mm down, {clock(end - group.tick)} ago, "
        + "offset {thousandths(group.offset)} mm, total {total} mm, slip{numbers}"
    )
  }

  left = column("What happened", quakes, end)
  right = column("The trench shows", events, end)
  labels = [
    "", "Earthquakes ", "Since the last ", "Mean interval ", "Shortest ", "Longest ", "Spread ",
    "Slip rate, mm/y ",
  ]
  for i, label in labels { lines.push("{label}{left[i]} {right[i]}") }
  lines
}
