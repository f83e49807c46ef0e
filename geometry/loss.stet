// What the area at a depth loses when one disk is removed. That's the ground inside the disk that's
// covered by exactly that many disks, and it's measured directly so that no large areas cancel.

import ./area
import ./arrangement { Arrangement, Span }

// `layers` is what `edges_by_depth` returns.
pub fn loss(arrangement: Arrangement, layers: [List<Int>], rim: Int, depth: Int) -> F64 {
  if depth > layers.size { return 0.0 }
  edges = arrangement.edges

  // The ground lies on the left of the edges that have this depth inside them, and on the right of
  // those that have it outside them. What's outside the disk's own rim isn't in the disk.
  var forward = List<Int>(), backward = List<Int>()
  for span in arrangement.rims[rim].covered {
    for edge in part_within(layers[depth - 1], span) {
      if edges[edge].inner_depth == depth { forward.push(edge) }
    }

    if depth == layers.size { continue }
    for edge in part_within(layers[depth], span) {
      if edges[edge].outer_depth == depth and edges[edge].course != :counterclockwise(rim) {
        backward.push(edge)
      }
    }
  }

  area.enclosed(arrangement, forward, backward).area
}

fn part_within(layer: [Int], span: Span) -> [Int] {
  rest = layer[layer.partition_point(edge => edge < span.from)..]
  rest[..rest.find_where(edge => edge >= span.to) else rest.size]
}
