// Prints the offsets as layers. Each block is a column as tall as its final offset, and each slip
// is a layer across the blocks that it moved.
import ./catalog { Slip, slip_range }
import ./quantity { thousandths }
import ./texturing { textures }
import ./units { Position }

const rows = 24
const rows_per_label = 4
const picture_width = 64
const widest_column = 8

// Layers are two rows thick or so at this many. Beyond it, each holds several slips.
const most_layers_in_a_column = 12

// A layer is named for its first slip, counting from 1. It gets its texture once all are laid.
data Layer { first_slip: Int, texture: Size = 0 }

fn Layer.index(self, per_layer: Int) -> Size { (@first_slip - 1) / per_layer }

type Column = [Layer?; rows]

// The offsets at the bottom and the top of the picture.
data Scale { bottom: Int, top: Int } where bottom < top

// Returns the finest scale that covers the offsets and has round numbers for labels.
fn Scale.covering(low: Position, high: Position) -> Scale {
  var power = 1
  loop {
    for digit in [1, 2, 3, 4, 5, 6, 8] {
      gap = rows_per_label * digit * power
      bottom = low.floor_div(gap) * gap
      top = bottom + rows * digit * power
      if high <= top { return Scale { bottom, top } }
    }

    power *= 10
  }
}

// Returns the nearest boundary between rows, counting from the bottom. An offset that's off the
// picture counts as being at its edge.
fn Scale.level(self, offset: Int) -> Int {
  range = @top - @bottom
  (2 * rows * (offset.clamp(@bottom, @top) - @bottom) + range) / (2 * range)
}

fn Scale.offset_at(self, level: Int) -> Int { @bottom + (@top - @bottom) * level / rows }

pub fn print<E>(slips: [Slip], offsets: [Position], print_line: fn(Str) fails E) {
  print_line("LAYERS OF OFFSET")
  bottom = min(offsets.min() else 0, 0)
  top = max(offsets.max() else 0, 0)
  if bottom == top {
    print_line("Every block is where it began.")
    return
  }

  per_layer = slips_per_layer(slips, offsets.size)
  print_line("Each column is a block, and its height is its offset in mm.")
  if per_layer == 1 {
    print_line("Each layer is one slip, and has its number if there's room.")
  } else {
    print_line("Each layer is several slips, and has its first one's number if there's room.")
    print_key(slips.size, per_layer, print_line)
  }

  scale = Scale.covering(bottom, top)
  columns = paint(slips, per_layer, offsets, scale)
  if columns.chunks(picture_width).any(panel => has_lookalikes(panel)) {
    print_line("Some layers that touch have the same texture.")
  }

  width = (picture_width / columns.size).clamp(1, widest_column)
  for first in 0..columns.size by picture_width {
    print_line("")
    panel = columns[first..min(first + picture_width, columns.size)]
    print_panel(panel, first, width, scale, print_line)
  }
}

// When layers hold several slips, there are few enough for each to have a texture of its own.
fn print_key<E>(slip_count: Int, per_layer: Int, print_line: fn(Str) fails E) {
  for layer in reverse 0..slip_count.ceil_div(per_layer) {
    first = layer * per_layer
    print_line(
      "   {textures[layer].repeat(4)} {slip_range(first + 1, min(first + per_layer, slip_count))}"
    )
  }
}

fn slips_per_layer(slips: [Slip], block_count: Size) -> Int {
  var counts = List.filled(block_count, 0)
  for slip in slips {
    for movement in slip.movements { counts[movement.block] += 1 }
  }

  if counts.all(count => count <= most_layers_in_a_column) {
    1
  } else {
    slips.size.ceil_div(textures.size)
  }
}

// Gives each cell to the last layer that carried its block across that height. So a backward slip
// wears layers away, and a later one can lay new ones in their place.
fn paint(slips: [Slip], per_layer: Int, offsets: [Position], scale: Scale) -> List<Column> {
  var columns = List<Column>(), reached = List.filled(offsets.size, 0)
  columns.grow_to(offsets.size, [none; rows])
  start = scale.level(0)

  for index, slip in slips {
    layer = Layer { first_slip: index - index % per_layer + 1 }
    for movement in slip.movements {
      from = scale.level(reached[movement.block])
      reached[movement.block] += movement.distance
      to = scale.level(reached[movement.block])
      columns[movement.block][min(from, to)..max(from, to)].fill(layer)
    }
  }

  for block, edit column in columns {
    end = scale.level(offsets[block])
    column[..min(start, end)].fill(none)
    column[max(start, end)..].fill(none)
  }

  add_textures(edit columns, slips.size, per_layer)
  columns
}

// This has to wait for the finished picture, since any later slip can change which layers touch.
fn add_textures(edit columns: List<Column>, slip_count: Int, per_layer: Int) {
  var neighbours = List.filled(slip_count.ceil_div(per_layer), Set<Size>())
  for_each_contact(columns, (a, b) => {
    neighbours[a.index(per_layer)].add(b.index(per_layer))
    neighbours[b.index(per_layer)].add(a.index(per_layer))
  })

  chosen = texturing.choose(neighbours)
  for edit column in columns {
    for edit cell in column {
      if edit cell is some(layer) { layer.texture = chosen[layer.index(per_layer)] }
    }
  }
}

// Visits each edge that's shared by the cells of two layers.
fn for_each_contact(columns: [Column], visit: fn(Layer, Layer)) {
  for i, column in columns {
    for row, cell in column {
      layer = cell else continue
      if row > 0 and column[row - 1] is some(below) and below != layer { visit(layer, below) }
      if i > 0 and columns[i - 1][row] is some(beside) and beside != layer { visit(layer, beside) }
    }
  }
}

fn has_lookalikes(panel: [Column]) -> Bool {
  var found = false
  for_each_contact(panel, (a, b) => if a.texture == b.texture { found = true })
  found
}

fn print_panel<E>(
  columns: [Column],
  first_block: Int,
  width: Int,
  scale: Scale,
  print_line: fn(Str) fails E,
) {
  margin = max(thousandths(scale.bottom).size, thousandths(scale.top).size)
  for row in reverse 0..rows {
    if row >= scale.level(0) and columns.all(column => column[row] is none) { continue }
    is_labelled = (row + 1) % rows_per_label == 0
    label = if is_labelled { thousandths(scale.offset_at(row + 1)) } else { "" }
    var line = label.pad_start(margin) + if is_labelled { " ┬" } else { " │" }
    for column in columns { line.add(cell(column, row, width)) }
    print_line(line.trim_end())
  }

  print_line("{thousandths(scale.bottom).pad_start(margin)} └{"─".repeat(columns.size * width)}")
  print_line("{"block".pad_start(margin)}  {block_numbers(first_block, columns.size, width)}")
}

// A layer's number goes in its top row, if the column is wide enough.
fn cell(column: Column, row: Int, width: Int) -> Text {
  layer = column[row] else return " ".repeat(width)
  texture = textures[layer.texture]
  label = " {layer.first_slip} "
  is_top = row + 1 == rows or column[row + 1] != layer
  if not is_top or label.size >= width { return texture.repeat(width) }
  before = (width - label.size) / 2
  texture.repeat(before) + label + texture.repeat(width - label.size - before)
}

// Numbers as many of the columns as there's room for.
fn block_numbers(first_block: Int, count: Int, width: Int) -> Text {
  var line = ""
  for i in 0..count {
    start = i * width + (width - 1) / 2
    if i == 0 or line.size < start { line = line.pad_end(start) + "{first_block + i + 1}" }
  }

  line
}
