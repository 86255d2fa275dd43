// Prints the drum's paper, one turn below another. It draws with Braille characters, each of which
// is two dots wide and four high.
import ./drum { Ink, Paper, blank, dots_per_turn }
import ./exhibit { Exhibit }
import ./quantity { thousandths }

const columns = dots_per_turn / 2
const rows = 3

// A pen rests on this line of dots, counting from the top, and can swing as far each way.
const reach = 5

const empty_braille = 0x2800
const braille_bits: [[u8; 2]; 4] = [[0x01, 0x08], [0x02, 0x10], [0x04, 0x20], [0x40, 0x80]]

pub fn print<E>(exhibit: Exhibit, paper: Paper, print_line: fn(Str) fails E) {
  print_line("PEN TRACES")
  if paper.slip_dots.is_empty() {
    print_line("Nothing slipped, so the drum never turned.")
    return
  }

  turn = quantity.format(:time, exhibit.drum_turn)
  print_line("The drum takes {turn} a turn, and waits while nothing moves. ┬1 marks slip 1.")
  names = exhibit.pens.map(block => "block {block + 1}") + exhibit.towers.map(tower => tower.name)
  peaks = paper.traces.map(trace => peak(trace))
  print_line("Each pen is scaled to its widest swing:")
  for pen, name in names { print_line("   {name}, {thousandths(peaks[pen])} mm") }

  length = paper.traces.first()?.size else 0
  for start in 0..length by dots_per_turn {
    print_line("")
    print_line(slip_marks(paper.slip_dots, start))
    for pen, trace in paper.traces {
      for row, line in strip(trace[start..min(start + dots_per_turn, length)], peaks[pen]) {
        print_line(if row == rows / 2 { "{line} {names[pen]}" } else { line.trim_end() })
      }
    }
  }
}

fn peak(trace: [Ink]) -> Int {
  var widest = 0
  for ink in trace {
    if ink != blank { widest = max(widest, max(-ink.low, ink.high)) }
  }

  widest
}

// Marks where each slip begins in one turn, and gives its number if there's room.
fn slip_marks(slip_dots: [Int], start: Int) -> Text {
  var line = "", width = 0
  var slip = slip_dots.partition_point(dot => dot < start)
  while width < columns {
    next_mark = min(((slip_dots.get(slip) else Int.max_value()) - start) / 2, columns)
    line.add("─".repeat(next_mark - width))
    width = next_mark
    if width == columns { break }

    label = "{slip + 1}"
    slip = slip_dots.partition_point(dot => dot < start + 2 * (width + 1))
    line.add("┬")
    width += 1
    is_crowded = slip_dots.get(slip) is some(dot)
      and dot < start + min(2 * (width + label.size), dots_per_turn)
    if not is_crowded {
      line.add(label)
      width += label.size
    }
  }

  line
}

// Draws what one pen left in one turn.
fn strip(trace: [Ink], peak: Int) -> List<Text> {
  var cells = [[u8(0); columns]; rows]
  for x, ink in trace {
    if ink == blank { continue }
    for y in dot_line(ink.high, peak)..=dot_line(ink.low, peak) {
      cells[y / 4][x / 2] |= braille_bits[y % 4][x % 2]
    }
  }

  cells.map(row => braille_text(row))
}

// Returns the nearest line of dots to a sway. Forward is up.
fn dot_line(sway: Int, peak: Int) -> Int {
  if peak == 0 { return reach }
  reach - sway.sign() * ((2 * reach * sway.abs() + peak) / (2 * peak))
}

fn braille_text(cells: [u8]) -> Text {
  var text = ""
  for cell in cells {
    if cell == 0 {
      text.push(' ')
    } else {
      text.push_char(Char.of(empty_braille + u32(cell)) else panic("Braille has all 256 patterns"))
    }
  }

  text
}
