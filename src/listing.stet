// Prints the catalog. Every movement is given to the micrometre, so that a reader can add them up.
import ./catalog { Movement, Slip }
import ./exhibit { Exhibit }
import ./machine { Outcome }
import ./quantity { clock, thousandths }

const movements_per_line = 5

pub fn print<E>(exhibit: Exhibit, outcome: Outcome, print_line: fn(Str) fails E) {
  print_line("CATALOG OF SLIPS")
  print_line("Movements are in mm, and [3] is block 3.")
  print_line("")
  if outcome.slips.is_empty() { print_line("Nothing slipped.") }
  falls = outcome.falls.group_by(fall => fall.slip)
  for index, slip in outcome.slips {
    print_line(heading(index + 1, slip))
    print_movements(slip.movements, print_line)

    // A tower may fall after the slip has ended, while it's still swaying.
    felled = falls.get(index + 1) else continue
    for fall in felled {
      delay = thousandths(fall.tick - slip.onset.tick)
      print_line("   {exhibit.towers[fall.tower].name} fell, {delay} s after the slip began")
    }
  }

  print_line("")
  print_line("Final offsets at {clock(outcome.ticks)}, crank {thousandths(outcome.crank)} mm")
  offsets = outcome.offsets
  print_movements(
    List.filled_by(offsets.size, i => Movement { block: i, distance: offsets[i] }),
    print_line,
  )

  if not exhibit.towers.is_empty() { print_line("") }
  for i, tower in outcome.towers {
    design = exhibit.towers[i]
    state = if tower.is_standing { "is standing" } else { "is down" }
    print_line(
      "{design.name}, on block {design.block + 1}, {state}. Its widest sway was "
        + "{thousandths(tower.widest_sway)} mm, and its limit is {thousandths(design.limit)} mm."
    )
  }
}

fn heading(number: Int, slip: Slip) -> Text {
  onset = slip.onset
  "Slip {number} at {clock(onset.tick)}, crank {thousandths(onset.crank)} mm, "
    + "from block {onset.block + 1}, for {thousandths(slip.duration)} s"
}

fn print_movements<E>(movements: [Movement], print_line: fn(Str) fails E) {
  for group in movements.chunks(movements_per_line) {
    var line = ""
    for movement in group {
      line.add(" [{movement.block + 1}]".pad_start(6))
      line.add(" {thousandths(movement.distance)}".pad_start(9))
    }

    print_line(line)
  }
}
