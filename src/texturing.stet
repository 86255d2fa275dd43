// The textures that the pictures are drawn with, and how to choose among them.

pub const textures: List<Text> = ["░", "▓", "·", "▒", "=", "█", "o", "~"]

// Returns each layer's index in `textures`, given the layers that each one touches. A layer only
// gets a neighbour's texture if its neighbours have them all. It's like colouring a map, except
// that a slip can lie in several patches, so no count of textures is always enough.
pub fn choose(neighbours: [Set<Size>]) -> List<Size> {
  var chosen = choose_for_crowded(neighbours)

  // The others touch too few layers to run out. They take the textures in turn, for variety.
  List.filled_by(neighbours.size, layer => {
    texture = chosen[layer] else rarest(neighbours[layer], chosen, layer)
    chosen[layer] = texture
    texture
  })
}

// The layers that could run out choose first, and the next is always the one with the fewest
// textures left (Brelaz's DSatur). Each takes the lowest that it can, to leave more for the rest.
fn choose_for_crowded(neighbours: [Set<Size>]) -> List<Size?> {
  var chosen: List<Size?> = List.filled(neighbours.size, none)
  var taken = List.filled(neighbours.size, Set<Size>())  // by each layer's neighbours
  var waiting = Heap<(Int, Int, Size)>()
  for layer, others in neighbours {
    if others.size >= textures.size { waiting.push((0, others.size, layer), (a, b) => a > b) }
  }

  while waiting.pop((a, b) => a > b) is some((_, _, layer)) {
    if chosen[layer] is not none { continue }
    texture = rarest(neighbours[layer], chosen, 0)
    chosen[layer] = texture
    for other in neighbours[layer] {
      if neighbours[other].size >= textures.size and taken[other].add(texture) {
        waiting.push((taken[other].size, neighbours[other].size, other), (a, b) => a > b)
      }
    }
  }

  chosen
}

// Returns the texture that the fewest of these layers have. Ties go to the next in turn from
// `first`.
fn rarest(layers: Set<Size>, chosen: [Size?], first: Size) -> Size {
  in_turn = List.filled_by(textures.size, step => Size((first + step) % textures.size))
  in_turn.min_by(texture => layers.count(layer => chosen[layer] == texture))
    else panic("there are no textures")
}
