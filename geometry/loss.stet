// What the area at a depth loses when one disk is removed. That's the ground inside the disk that's
// covered by exactly that many disks, and it's measured directly so that no large areas cancel.

import ./area
import ./arrangement { Arrangement }
import ./span { Span }

// Returns, for each depth from 1 up, the pieces that have ground of just that depth beside them.
// Each list is in order.
pub fn pieces_by_depth(arrangement: Arrangement) -> List<List<Int>> {
  var pieces = List.filled(arrangement.deepest, List<Int>())
  for index, edge in arrangement.edges[..arrangement.piece_count] {
    if edge.inner_depth > 0 { pieces[edge.inner_depth - 1].push(index) }
    if edge.outer_depth > 0 { pieces[edge.outer_depth - 1].push(index) }
  }

  pieces
}

// `pieces` is what `pieces_by_depth` returns.
pub fn loss(arrangement: Arrangement, pieces: [List<Int>], rim: Int, depth: Int) -> F64 {
  if depth > pieces.size { return 0.0 }
  edges = arrangement.edges

  // The ground lies on the left of the edges that have this depth inside them, and on the right of
  // those that have it outside them. What's outside the disk's own rim isn't in the disk.
  var forward = List<Int>(), backward = List<Int>()
  for span in arrangement.rims[rim].covered {
    for edge in part_within(pieces[depth - 1], span) {
      if edges[edge].inner_depth == depth {
        forward.push(edge)
      } else if edges[edge].course != :counterclockwise(rim) {
        backward.push(edge)
      }
    }
  }

  area.enclosed(arrangement, forward, backward).area
}

fn part_within(edges: [Int], span: Span) -> [Int] {
  rest = edges[edges.partition_point(edge => edge < span.from)..]
  rest[..rest.find_where(edge => edge >= span.to) else rest.size]
}
