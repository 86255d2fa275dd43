import random
import ./captured { lines_from }
import ./dummy { slips_of }
import ./machine
import ./script

// Paints the slips, and returns the number of the layer in each column's cells, from the bottom up.
fn numbers(slips: [Slip], offsets: [Position], scale: Scale) -> List<Text> {
  layers = layers_of(slips, offsets.size)
  paint(slips, layers, offsets, scale).map(
    column => column
      .map(cell => if cell is some(layer) { "{layers[layer].first_slip}" } else { "." })
      .join("")
  )
}

test "a layer is as thick as its movement" {
  expect numbers(slips_of([[8, 0], [4, 6], [12, 0]]), [24, 6], Scale { bottom: 0, top: 24 })
    == ["111111112222333333333333", "222222.................."]
}

test "a backward slip wears layers away, or hangs below the start" {
  slips = slips_of([[30, 5], [-25, -13], [11, 0]])
  expect numbers(slips, [16, -8], Scale { bottom: -8, top: 16 })
    == ["........1111133333333333", "22222222................"]
}

fn picture_lines(slips: [Slip], offsets: [Position]) -> List<Text> {
  lines_from(print_line => print(slips, offsets, print_line))
}

// The texture that's printed in each row of each block's column, from the bottom up.
fn printed_textures(lines: [Text], block_count: Int) -> List<List<Char>> {
  width = (picture_width / block_count).clamp(1, widest_column)
  var columns = List<List<Char>>(), panel = List<List<Char>>()
  for line in lines {
    chars = line.char_list()
    if chars.find_where(char => char is '│' | '┬') is some(axis) {
      panel.insert(0, copy chars[axis + 1..])
    } else if chars.has('└') {
      for i in 0..min(block_count - columns.size, picture_width) {
        // A number can reach the left of its cell, but not the right.
        columns.push(panel.map(row => row.get((i + 1) * width - 1) else ' '))
      }

      panel.clear()
    }
  }

  columns
}

// Returns the pairs of layers that share an edge and are printed with the same texture. It also
// checks that each layer has just one texture.
fn lookalikes(slips: [Slip], offsets: [Position]) -> Set<(Int, Int)> {
  columns = Picture.new(slips, offsets).columns
  printed = printed_textures(picture_lines(slips, offsets), offsets.size)
  var texture_of = Map<Int, Char>(), pairs = Set<(Int, Int)>()
  for block, column in columns {
    for row, cell in column {
      layer = cell else continue
      texture = printed[block][row]
      expect textures.has("{texture}")
      expect texture_of.get_or_insert(layer, texture) == texture

      // The first block of a panel has nothing on its left.
      for (x, y) in [(block, row - 1), (block - 1, row)] {
        if y < 0 or (x < block and block % 64 == 0) { continue }
        if columns[x][y] is some(other) and other != layer and printed[x][y] == texture {
          pairs.add((other, layer))
        }
      }
    }
  }

  pairs
}

const warning = "Some layers that touch have the same texture."
const talk: Str = embed "../examples/talk.quake"

test "slips that lie side by side, or one above the other, don't look like one" {
  text = each(
    talk,
    "blocks 20 link 70N/m grip 3N\nblock 3 grip 2N\ncrank 90mm over 1h\n",
    "blocks 12 link 70N/m grip 3N\nblock 4 grip 5N\nblock 9 grip 5N\nblock 11 grip 5N\n"
      + "crank 150mm over 1h\n",
  )
  outcome = machine.run(script.parse(text))
  expect lookalikes(outcome.slips, outcome.offsets).keys() == []
  expect not picture_lines(outcome.slips, outcome.offsets).has(warning)
}

// The final offsets that a table of distances leaves.
fn offsets_of(table: [List<Int>]) -> List<Position> {
  List.filled_by(table[0].size, block => Position(table.sum(row => row[block])))
}

// If the textures only went in turn, slips 1 and 9 would have the same one.
test "slip 9 doesn't look like slip 1 beneath it, even if a backward slip bared that" {
  var table: List<List<Int>> = [[12, 0]]
  if each(false, true) { table.extend([[6, 0], [-6, 0]]) }
  table.grow_to(textures.size, [0, 1])
  table.push([12, 0])
  (slips, offsets) = (slips_of(table), offsets_of(table))
  expect numbers(slips, offsets, Scale { bottom: 0, top: 24 })[0] == "111111111111999999999999"
  expect lookalikes(slips, offsets).keys() == []
}

test "a narrow picture has textures enough, whichever way the slips went" (seed: u32) {
  var rng = random.new(seed)
  block_count = 1 + rng.below(7)
  table = List.filled_by(1 + rng.below(40), _ => List.filled_by(block_count, _ => {
    if rng.below(3) == 0 { rng.below(13) - 6 } else { 0 }
  }))

  expect lookalikes(slips_of(table), offsets_of(table)).keys() == []
}

// Each pair of slips has a block to itself, where one lies on the other.
test "8 slips can all touch each other, but 9 run out, and a line above the picture says so" {
  count = each(8, 9)
  var table = List.filled(count, List<Int>())
  for a in 0..count {
    for b in 0..a {
      for slip, edit distances in table { distances.extend([Int(slip == a or slip == b), 0]) }
    }
  }

  offsets = offsets_of(table)
  lines = picture_lines(slips_of(table), offsets)
  expect lookalikes(slips_of(table), offsets).size == count - 8
  expect lines[3] == if count == 9 { warning } else { "" }
}

// A slip moves up to `patches` runs of blocks, mostly forward. Scattered slips crowd a picture.
fn drawn_slips(seed: u32, patches: Int) -> (List<Slip>, List<Position>) {
  var rng = random.new(seed), table = List<List<Int>>()
  block_count = 1 + rng.below(if rng.below(2) == 0 { 20 } else { 140 })
  for _ in 0..1 + rng.below(40) {
    var distances = List.filled(block_count, 0)
    for _ in 0..1 + rng.below(patches) {
      first = rng.below(block_count)
      end = min(first + 1 + rng.below(1 + block_count / (2 * patches)), block_count)
      for block in first..end { distances[block] = rng.below(8) - 1 }
    }

    table.push(distances)
  }

  // The picture is never empty.
  table[0][0] += 1 + table.sum(row => row[0].abs())
  (slips_of(table), offsets_of(table))
}

// The textures of the other layers that one layer touches.
fn textures_around(layer: Int, columns: [Column], printed: [List<Char>]) -> Set<Char> {
  var found = Set<Char>()
  for block, column in columns {
    for row, cell in column {
      if cell != layer { continue }
      for (x, y) in [(block, row - 1), (block, row + 1), (block - 1, row), (block + 1, row)] {
        if 0 <= x < columns.size
            and 0 <= y < rows
            and columns[x][y] is some(other)
            and other != layer {
          found.add(printed[x][y])
        }
      }
    }
  }

  found
}

test "slips that touch only look alike if the textures ran out, and the picture says so" (
  seed: u32,
) {
  (slips, offsets) = drawn_slips(seed, each(1, 4, 12))
  lines = picture_lines(slips, offsets)
  pairs = lookalikes(slips, offsets)
  expect lines.count(line => line == warning) == Int(not pairs.is_empty())

  printed = printed_textures(lines, offsets.size)
  columns = Picture.new(slips, offsets).columns
  for (a, b) in pairs {
    expect [a, b].any(layer => textures_around(layer, columns, printed).size == 8)
  }
}

test "the drawn pictures are crowded and not, grouped and not, and in several panels" {
  pictures = List.filled_by(40, seed => {
    (slips, offsets) = drawn_slips(u32(seed), if seed % 2 == 0 { 1 } else { 12 })
    picture_lines(slips, offsets)
  })

  expect 0 < pictures.count(lines => lines.has(warning)) < 20
  expect 0 < pictures.count(lines => lines[2].contains("several slips")) < 20
  expect pictures.any(lines => lines.count(line => line.contains("└")) == 3)
}

test "grouped layers, and those of 8 slips or fewer, take the textures in order" (seed: u32) {
  (slips, offsets) = drawn_slips(seed, each(1, 4, 12))
  picture = Picture.new(slips, offsets)
  if picture.layers.size == slips.size and slips.size > 8 { return }
  printed = printed_textures(picture_lines(slips, offsets), offsets.size)
  for block, column in picture.columns {
    for row, cell in column {
      layer = cell else continue
      expect "{printed[block][row]}" == textures[layer]
    }
  }
}

test "many slips share a few layers" {
  slips = slips_of(List.filled(24, [1]))
  expect layers_of(slips[..12], 1).size == 12
  expect layers_of(slips, 1)
    == List.filled_by(8, i => Layer { first_slip: 3 * i + 1, last_slip: 3 * i + 3 })
  expect numbers(slips, [24], Scale { bottom: 0, top: 24 })
    == ["111444777101010131313161616191919222222"]
}

test "the key to shared layers has every slip once, with the newest on top" {
  lines = picture_lines(slips_of(List.filled(13, [1000])), [13_000])
  expect lines[2..10] == [
    "Each layer is several slips, and has its first one's number if there's room.",
    "   oooo slip 13",
    "   ████ slips 11 to 12",
    "   ==== slips 9 to 10",
    "   ▒▒▒▒ slips 7 to 8",
    "   ···· slips 5 to 6",
    "   ▓▓▓▓ slips 3 to 4",
    "   ░░░░ slips 1 to 2",
  ]

  // The picture's column has those textures too, in that order.
  column = lines.filter(line => line.contains("│") or line.contains("┬"))
  var seen = column.filter_map(line => line.char_list().last())
  seen.dedup()
  expect seen == "o█=▒·▓░".char_list()
}

test "the key has whichever textures were chosen" {
  var picture = Picture.new(slips_of(List.filled(13, [1000])), [13_000])
  picture.chosen.reverse()
  lines = lines_from(print_line => print_key(picture, print_line))
  expect lines[..2] == ["   ░░░░ slip 13", "   ▓▓▓▓ slips 11 to 12"]
}

test "a column is solid from the start to its offset, whatever the slips were" (
  distances: List<i8>,
) {
  offset = distances.sum(distance => Int(distance))
  scale = Scale { bottom: min(offset, -5), top: max(offset, 5) }
  slips = slips_of(distances.map(distance => [Int(distance)]))
  column = paint(slips, layers_of(slips, 1), [offset], scale)[0]
  expect column.count(cell => cell is not none) == (scale.level(offset) - scale.level(0)).abs()
}

test block_numbers {
  0, 3, 8  => "   1       2       3"
  64, 8, 1 => "65 68 71"
}

test "a scale covers the offsets, and labels the start" (a: Position, b: Position) {
  scale = Scale.covering(-a.abs(), b.abs())
  expect scale.bottom <= -a.abs() and b.abs() <= scale.top
  expect scale.level(0) % rows_per_label == 0 and scale.offset_at(scale.level(0)) == 0
}
