// Prints the catalog. At either precision, a reader can add up a block's movements and get its
// final offset.
import ./catalog { Movement, Slip }
import ./exhibit { Exhibit }
import ./machine { Outcome }
import ./quantity { clock, thousandths }
import ./ruler { Ruler, nearest_mm }

const figures_per_line = 5

// How finely the movements and the final offsets are shown.
pub table Precision | unit: Str {
  exact             | "mm"
  whole_mm          | "whole mm"
}

pub fn print<E>(
  exhibit: Exhibit,
  outcome: Outcome,
  precision: Precision,
  print_line: fn(Str) fails E,
) {
  print_line("CATALOG OF SLIPS")
  print_line("Movements are in {precision.unit}, and [3] is block 3.")
  print_line("")
  match precision {
    :exact => {
      print_slips(exhibit, outcome, print_line, (slip, print_body_line) => {
        print_movements(slip.movements, thousandths, print_body_line)
      })

      print_offsets(outcome, thousandths, print_line)
    }
    :whole_mm => {
      var ruler = Ruler.new(outcome.offsets.size)
      print_slips(exhibit, outcome, print_line, (slip, print_body_line) => {
        print_movements(ruler.round(slip.movements), mm => "{mm}", print_body_line)
      })

      print_offsets(outcome, offset => "{nearest_mm(offset)}", print_line)
    }
  }

  print_towers(exhibit, outcome, print_line)
}

// `print_body` is lent `print_line`, to print what goes between a slip's heading and its falls.
fn print_slips<E>(
  exhibit: Exhibit,
  outcome: Outcome,
  print_line: fn(Str) fails E,
  print_body: fn(Slip, fn(Str) fails E) fails E,
) {
  if outcome.slips.is_empty() { print_line("Nothing slipped.") }
  falls = outcome.falls.group_by(fall => fall.slip)
  for index, slip in outcome.slips {
    print_line(heading(index + 1, slip))
    print_body(slip, print_line)

    // A tower may fall after the slip has ended, while it's still swaying.
    felled = falls.get(index + 1) else continue
    for fall in felled {
      delay = thousandths(fall.tick - slip.onset.tick)
      print_line("   {exhibit.towers[fall.tower].name} fell, {delay} s after the slip began")
    }
  }
}

fn heading(number: Int, slip: Slip) -> Text {
  onset = slip.onset
  "Slip {number} at {clock(onset.tick)}, crank {thousandths(onset.crank)} mm, "
    + "from block {onset.block + 1}, for {thousandths(slip.duration)} s"
}

fn print_movements<E>(movements: [Movement], figure: fn(Int) -> Text, print_line: fn(Str) fails E) {
  print_figures(
    movements.size,
    i => (movements[i].block, figure(movements[i].distance)),
    print_line,
  )
}

fn print_offsets<E>(outcome: Outcome, figure: fn(Int) -> Text, print_line: fn(Str) fails E) {
  print_line("")
  print_line("Final offsets at {clock(outcome.ticks)}, crank {thousandths(outcome.crank)} mm")
  print_figures(outcome.offsets.size, block => (block, figure(outcome.offsets[block])), print_line)
}

// Prints `count` entries in columns. Each is a block and its figure.
fn print_figures<E>(count: Size, entry: fn(Size) -> (Size, Text), print_line: fn(Str) fails E) {
  for first in 0..count by figures_per_line {
    var line = ""
    for i in first..min(first + figures_per_line, count) {
      (block, figure) = entry(i)
      line.add(" [{block + 1}]".pad_start(6))
      line.add(" {figure}".pad_start(9))
    }

    print_line(line)
  }
}

fn print_towers<E>(exhibit: Exhibit, outcome: Outcome, print_line: fn(Str) fails E) {
  if not exhibit.towers.is_empty() { print_line("") }
  for i, tower in outcome.towers {
    design = exhibit.towers[i]
    state = if tower.is_standing { "is standing" } else { "is down" }
    print_line(
      "{design.name}, on block {design.block + 1}, {state}. Its widest sway was "
        + "{thousandths(tower.widest_sway)} mm, and its limit is {thousandths(design.limit)} mm."
    )
  }
}
