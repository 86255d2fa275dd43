// Prints each trench's log: what a crew would find in its wall, beside what happened.
import ./catalog { Slip, slip_range }
import ./exhibit { Exhibit }
import ./ground { Strata }
import ./quantity { clock, thousandths, wide_thousandths }
import ./recurrence { Figures }
import ./trench { Findings, Trench }

const label_width = 16
const column_width = 30

pub fn print<E>(exhibit: Exhibit, slips: [Slip], print_line: fn(Str) fails E) {
  if exhibit.trenches.is_empty() {
    print_line("No trench was dug.")
    return
  }

  strata = ground.strata(exhibit.actions, slips.map(slip => slip.onset.tick))
  for i, trench in exhibit.trenches {
    if i > 0 { print_line("") }
    found = trench.findings(slips, strata.levels)
    print_heading(trench, print_line)
    print_line("")
    print_groups(found, strata, print_line)
    print_line("")
    print_table(found.what_happened(strata.end), found.what_shows(strata.end), print_line)
  }
}

fn print_heading<E>(trench: Trench, print_line: fn(Str) fails E) {
  print_line("TRENCH LOG AT BLOCK {trench.block + 1}")
  print_line(
    "The crew can tell a bed of {thousandths(trench.thinnest_bed)} mm, "
      + "and sees an offset of {thousandths(trench.sees)} mm."
  )
}

fn print_groups<E>(found: Findings, strata: Strata, print_line: fn(Str) fails E) {
  if found.groups.is_empty() { print_line("Nothing slipped here.") }
  var events = 0
  for group in found.groups {
    if group.is_event { events += 1 }
    label = if group.is_event { "Event {events}" } else { "Missed" }
    first = found.ruptures[group.start]
    last = found.ruptures[group.end - 1]
    depth = strata.surface - found.levels[group.end - 1]
    print_line(
      "{label}: {thousandths(depth)} mm down, "
        + "{clock(strata.end - last.tick)} ago, offset {thousandths(group.offset)} mm, "
        + "total {thousandths(group.total)} mm, {slip_range(first.slip, last.slip)}"
    )
  }
}

table Figure | label: Str {
  count      | "Earthquakes"
  since_last | "Since the last"
  mean       | "Mean interval"
  shortest   | "Shortest"
  longest    | "Longest"
  spread     | "Spread"
  slip_rate  | "Slip rate, mm/y"
}

fn print_table<E>(happened: Figures, shown: Figures, print_line: fn(Str) fails E) {
  print_line(table_row("", "What happened", "The trench shows"))
  for figure in Figure.all {
    print_line(table_row(figure.label, cell(happened, figure), cell(shown, figure)))
  }
}

fn table_row(label: Str, left: Str, right: Str) -> Text {
  label.pad_end(label_width) + left.pad_start(column_width) + right.pad_start(column_width)
}

fn cell(figures: Figures, figure: Figure) -> Text {
  text: Text? = match figure {
    :count => "{figures.count}"
    :since_last => figures.since_last.map(clock)
    :mean => figures.mean.map(clock)
    :shortest => figures.shortest.map(clock)
    :longest => figures.longest.map(clock)
    :spread => figures.spread.map(percent => "{percent}%")
    :slip_rate => figures.slip_rate.map(wide_thousandths)
  }

  text else "-"
}
