import ./block
import ./captured { lines_from }
import ./catalog { Onset }
import ./drawn
import ./drum
import ./dummy
import ./machine { TowerReport }
import ./shaking { Fall }
import ./tower { Design }
import ./units

fn printed(exhibit: Exhibit, outcome: Outcome, precision: Precision = :exact) -> List<Text> {
  lines_from(print_line => print(exhibit, outcome, precision, print_line))
}

// Reads a word such as "[3]" or "-1.250,". One with three decimals comes out in thousandths.
fn number(word: Str) -> Int {
  word.trim_chars(ascii_set("[],")).replace(".", "").to_int() else panic("{word} isn't a number")
}

// Reads the time in a line such as "Final offsets at 2d 04:05:06.789, crank 1.000 mm". It has to be
// less than a year.
fn tick_in(line: Str) -> Int {
  time = line.cut_text(" at ").1?.cut(',').0 else panic("there's no time in {line}")
  (days, rest) = time.cut_text("d ")
  parts = (rest else time).split(':').map(part => number(part))
  start_of_day = if rest is none { 0 } else { number(days) * 86_400_000 }
  start_of_day + parts[0] * 3_600_000 + parts[1] * 60_000 + parts[2]
}

// Works out what happened from the printed words alone, as a reader would.
pub fn read_back(lines: [Text], names: [Text] = []) -> Outcome {
  var outcome = Outcome { slips: [], offsets: [], crank: 0, ticks: 0 }, is_final = false
  for line in lines {
    words = line.words().list()
    match words[..] {
      [
        "Slip",
        count,
        "at",
        ..,
        "crank",
        crank,
        "mm,",
        "from",
        "block",
        block,
        "for",
        span,
        "s",
      ] => {
        expect number(count) == outcome.slips.size + 1
        onset = Onset { tick: tick_in(line), crank: number(crank), block: number(block) - 1 }
        outcome.slips.push(Slip { onset, duration: number(span), movements: [] })
      }
      [name, "fell,", delay, "s", "after", "the", "slip", "began"] => {
        tower = names.find_where(known => known == name) else panic("there's no {name}")
        began = outcome.slips[outcome.slips.size - 1].onset.tick
        outcome.falls.push(Fall { tower, tick: began + number(delay), slip: outcome.slips.size })
      }
      ["Final", "offsets", "at", .., "crank", crank, "mm"] => {
        outcome.ticks = tick_in(line)
        outcome.crank = number(crank)
        is_final = true
      }
      [_, "on", "block", _, "is", state, "Its", "widest", "sway", "was", sway, ..] => {
        is_standing = state == "standing."
        outcome.towers.push(TowerReport { widest_sway: number(sway), is_standing })
      }
      [first, ..] if first.starts_with("[") => for pair in words.chunks(2) {
        movement = Movement { block: number(pair[0]) - 1, distance: number(pair[1]) }
        if is_final {
          expect movement.block == outcome.offsets.size
          outcome.offsets.push(movement.distance)
        } else {
          outcome.slips[outcome.slips.size - 1].movements.push(movement)
        }
      }
      else => {}
    }
  }

  outcome.falls.sort_by(fall => (fall.tick, fall.tower))
  outcome
}

test "the printed catalog reads back as what happened" (seed: u32) {
  exhibit = drawn.exhibit(seed)
  outcome = machine.run(exhibit) catch _ { return }
  names = exhibit.towers.map(tower => tower.name)
  expect read_back(printed(exhibit, outcome), names) == Outcome { ..outcome, paper: drum.Paper {} }
}

test "whole millimetres add up, are under 1 mm out, and change nothing else" (seed: u32) {
  exhibit = drawn.exhibit(seed)
  outcome = machine.run(exhibit) catch _ { return }
  names = exhibit.towers.map(tower => tower.name)
  var shown = read_back(printed(exhibit, outcome, :whole_mm), names)

  // Each figure is checked and then replaced by the true one, so that the rest can be compared.
  var totals = List.filled(outcome.offsets.size, 0)
  for i, slip in outcome.slips {
    for j, movement in slip.movements {
      mm = replace(edit shown.slips[i].movements[j].distance, movement.distance)
      expect (1000 * mm - movement.distance).abs() < 1000
      totals[movement.block] += mm
    }
  }

  for i, offset in outcome.offsets {
    mm = replace(edit shown.offsets[i], offset)
    expect mm == totals[i] and -500 < 1000 * mm - offset <= 500
  }

  expect shown == Outcome { ..outcome, paper: drum.Paper {} }
}

test "whole millimetres keep to their columns, unless they're too long to fit" {
  offsets: List<units.Position> = [
    -500,
    999,
    -45_500,
    10_000_000,
    -9_999_999_000,
    units.track_length,
  ]
  outcome = Outcome { slips: [], offsets, crank: 0, ticks: 0 }
  exhibit = Exhibit { blocks: List.filled(offsets.size, block.Settings {}) }
  expect printed(exhibit, outcome, :whole_mm)[6..] == [
    "   [1]        0   [2]        1   [3]      -45   [4]    10000   [5] -9999999",
    "   [6] 1000000000",
  ]
}

test "a fall in the very tick that a slip begins is listed under that slip" {
  towers: List<Design> = [Design { name: "Hut", block: 0 }, Design { name: "Mast", block: 0 }]
  slips = List.filled_by(2, i => dummy.slip([], tick: 1000 * (i + 1)))
  falls: List<Fall> = [
    Fall { tower: 1, tick: 1999, slip: 1 },
    Fall { tower: 0, tick: 2000, slip: 2 },
  ]
  outcome = Outcome { slips, falls, offsets: [0], crank: 0, ticks: 3000 }
  expect printed(Exhibit { blocks: [block.Settings {}], towers }, outcome)[3..7] == [
    "Slip 1 at 00:00:01.000, crank 0.000 mm, from block 1, for 0.001 s",
    "   Mast fell, 0.999 s after the slip began",
    "Slip 2 at 00:00:02.000, crank 0.000 mm, from block 1, for 0.001 s",
    "   Hut fell, 0.000 s after the slip began",
  ]
}
