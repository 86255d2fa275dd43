// Prints each trench's log, which is what a crew would read in its wall.
import ./catalog { Slip }
import ./exhibit { Exhibit, Trench }
import ./ground { Strata }
import ./layers { slip_range }
import ./quantity { clock, thousandths }
import ./reading { Reading }

pub fn print<E>(exhibit: Exhibit, slips: [Slip], print_line: fn(Str) fails E) {
  if exhibit.trenches.is_empty() {
    print_line("No trench was dug.")
    return
  }

  strata = ground.strata(exhibit.actions, slips.map(slip => slip.onset.tick))
  for i, trench in exhibit.trenches {
    if i > 0 { print_line("") }
    found = reading.read(trench, slips, strata.levels)
    print_heading(trench, print_line)
    print_line("")
    print_groups(found, strata, print_line)
  }
}

fn print_heading<E>(trench: Trench, print_line: fn(Str) fails E) {
  print_line("TRENCH LOG AT BLOCK {trench.block + 1}")
  print_line(
    "The crew can tell a bed of {thousandths(trench.bed)} mm, "
      + "and sees an offset of {thousandths(trench.sees)} mm."
  )
}

fn print_groups<E>(found: Reading, strata: Strata, print_line: fn(Str) fails E) {
  if found.groups.is_empty() { print_line("Nothing slipped here.") }
  var events = 0
  for group in found.groups {
    if group.is_event { events += 1 }
    label = if group.is_event { "Event {events}" } else { "Missed" }
    first = found.ruptures[group.start]
    last = found.ruptures[group.end - 1]
    print_line(
      "{label}: {thousandths(strata.surface - last.level)} mm down, "
        + "{clock(strata.end - last.tick)} ago, offset {thousandths(group.offset)} mm, "
        + "total {thousandths(group.total)} mm, {slip_range(first.slip, last.slip)}"
    )
  }
}
