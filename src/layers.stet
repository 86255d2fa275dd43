// Prints the offsets as layers. Each block is a column as tall as its final offset, and each slip
// is a layer across the blocks that it moved.
import ./catalog { Slip, slip_range }
import ./quantity { thousandths }
import ./texturing { textures }
import ./units { Position }

const rows = 24
const rows_per_label = 4
const picture_width = 64
const widest_column = 8

// Layers are two rows thick or so at this many. Beyond it, each holds several slips.
const most_layers_in_a_column = 12

// The slips that are drawn as one, by their numbers in the catalog.
data Layer { first_slip: Int, last_slip: Int }

// Each cell has the index of the layer that fills it.
type Column = [Size?; rows]

data Picture {
  scale: Scale,
  layers: List<Layer>,    // from the oldest
  columns: List<Column>,  // one for each block
  chosen: List<Size>,     // each layer's index in `textures`
}

// The offsets at the bottom and the top of the picture.
data Scale { bottom: Int, top: Int } where bottom < top

// Returns the finest scale that covers the offsets and has round numbers for labels.
fn Scale.covering(low: Position, high: Position) -> Scale {
  var power = 1
  loop {
    for digit in [1, 2, 3, 4, 5, 6, 8] {
      gap = rows_per_label * digit * power
      bottom = low.floor_div(gap) * gap
      top = bottom + rows * digit * power
      if high <= top { return Scale { bottom, top } }
    }

    power *= 10
  }
}

// Returns the nearest boundary between rows, counting from the bottom. An offset that's off the
// picture counts as being at its edge.
fn Scale.level(self, offset: Int) -> Int {
  range = @top - @bottom
  (2 * rows * (offset.clamp(@bottom, @top) - @bottom) + range) / (2 * range)
}

fn Scale.offset_at(self, level: Int) -> Int { @bottom + (@top - @bottom) * level / rows }

pub fn print<E>(slips: [Slip], offsets: [Position], print_line: fn(Str) fails E) {
  print_line("LAYERS OF OFFSET")
  if offsets.all(offset => offset == 0) {
    print_line("Every block is where it began.")
    return
  }

  picture = Picture.new(slips, offsets)
  print_line("Each column is a block, and its height is its offset in mm.")
  if picture.layers.size == slips.size {
    print_line("Each layer is one slip, and has its number if there's room.")
  } else {
    print_line("Each layer is several slips, and has its first one's number if there's room.")
    print_key(picture, print_line)
  }

  if picture.has_lookalikes() { print_line("Some layers that touch have the same texture.") }
  for first_block in 0..picture.columns.size by picture_width {
    print_line("")
    print_panel(picture, first_block, print_line)
  }
}

fn print_key<E>(picture: Picture, print_line: fn(Str) fails E) {
  for i, layer in reverse picture.layers {
    print_line("   {picture.texture(i).repeat(4)} {slip_range(layer.first_slip, layer.last_slip)}")
  }
}

// The textures are chosen last, since any later slip can change which layers touch.
fn Picture.new(slips: [Slip], offsets: [Position]) -> Picture {
  scale = Scale.covering(min(offsets.min() else 0, 0), max(offsets.max() else 0, 0))
  layers = layers_of(slips, offsets.size)
  columns = paint(slips, layers, offsets, scale)
  chosen = texturing.choose(neighbours_in(columns, layers.size))
  Picture { scale, layers, columns, chosen }
}

fn Picture.texture(self, layer: Size) -> Str { textures[@chosen[layer]] }

// Layers in different panels share no edge on the page, so each panel is looked at alone.
fn Picture.has_lookalikes(self) -> Bool {
  var found = false
  for panel in @columns.chunks(picture_width) {
    for_each_contact(panel, (a, b) => if @chosen[a] == @chosen[b] { found = true })
  }

  found
}

// When layers hold several slips, there are few enough for each to have a texture of its own.
fn layers_of(slips: [Slip], block_count: Size) -> List<Layer> {
  var counts = List.filled(block_count, 0)
  for slip in slips {
    for movement in slip.movements { counts[movement.block] += 1 }
  }

  has_room = counts.all(count => count <= most_layers_in_a_column)
  per_layer = if has_room { 1 } else { slips.size.ceil_div(textures.size) }
  List.filled_by(slips.size.ceil_div(per_layer), i => Layer {
    first_slip: i * per_layer + 1,
    last_slip: min((i + 1) * per_layer, slips.size),
  })
}

// Gives each cell to the last layer that carried its block across that height. So a backward slip
// wears layers away, and a later one can lay new ones in their place.
fn paint(slips: [Slip], layers: [Layer], offsets: [Position], scale: Scale) -> List<Column> {
  var columns = List<Column>(), reached = List.filled(offsets.size, 0)
  columns.grow_to(offsets.size, [none; rows])
  start = scale.level(0)

  for i, layer in layers {
    for slip in slips[layer.first_slip - 1..layer.last_slip] {
      for movement in slip.movements {
        from = scale.level(reached[movement.block])
        reached[movement.block] += movement.distance
        to = scale.level(reached[movement.block])
        columns[movement.block][min(from, to)..max(from, to)].fill(i)
      }
    }
  }

  for block, edit column in columns {
    end = scale.level(offsets[block])
    column[..min(start, end)].fill(none)
    column[max(start, end)..].fill(none)
  }

  columns
}

// Returns the layers that each one touches.
fn neighbours_in(columns: [Column], layer_count: Size) -> List<Set<Size>> {
  var neighbours = List.filled(layer_count, Set<Size>())
  for_each_contact(columns, (a, b) => {
    neighbours[a].add(b)
    neighbours[b].add(a)
  })

  neighbours
}

// Visits each edge that's shared by the cells of two layers.
fn for_each_contact(columns: [Column], visit: fn(Size, Size)) {
  for i, column in columns {
    for row, cell in column {
      layer = cell else continue
      if row > 0 and column[row - 1] is some(below) and below != layer { visit(layer, below) }
      if i > 0 and columns[i - 1][row] is some(beside) and beside != layer { visit(layer, beside) }
    }
  }
}

fn print_panel<E>(picture: Picture, first_block: Int, print_line: fn(Str) fails E) {
  columns = picture.columns[first_block..].first_items(picture_width)
  width = (picture_width / picture.columns.size).clamp(1, widest_column)
  scale = picture.scale
  margin = max(thousandths(scale.bottom).size, thousandths(scale.top).size)
  for row in reverse 0..rows {
    if row >= scale.level(0) and columns.all(column => column[row] is none) { continue }
    is_labelled = (row + 1) % rows_per_label == 0
    label = if is_labelled { thousandths(scale.offset_at(row + 1)) } else { "" }
    var line = label.pad_start(margin) + if is_labelled { " ┬" } else { " │" }
    for column in columns { line.add(picture.cell(column, row, width)) }
    print_line(line.trim_end())
  }

  print_line("{thousandths(scale.bottom).pad_start(margin)} └{"─".repeat(columns.size * width)}")
  print_line("{"block".pad_start(margin)}  {block_numbers(first_block, columns.size, width)}")
}

// A layer's number goes in its top row, if the column is wide enough.
fn Picture.cell(self, column: Column, row: Int, width: Int) -> Text {
  layer = column[row] else return " ".repeat(width)
  texture = @texture(layer)
  label = " {@layers[layer].first_slip} "
  is_top = row + 1 == rows or column[row + 1] != layer
  if not is_top or label.size >= width { return texture.repeat(width) }
  before = (width - label.size) / 2
  texture.repeat(before) + label + texture.repeat(width - label.size - before)
}

// Numbers as many of the columns as there's room for.
fn block_numbers(first_block: Int, count: Int, width: Int) -> Text {
  var line = ""
  for i in 0..count {
    start = i * width + (width - 1) / 2
    if i == 0 or line.size < start { line = line.pad_end(start) + "{first_block + i + 1}" }
  }

  line
}
