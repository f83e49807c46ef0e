// Cuts a cycle at its corners. Rims and borders are split wherever anything meets them, even where
// a boundary goes straight on, so one arc or one straight piece of it can take several edges.

import ./arrangement { Arrangement, Edge }
import ./cycles { Cycle }

// Calls `piece_of` on the edges between each corner and the next, which are on one circle or one
// line. A whole circle has no corners, and is one piece.
pub fn map_pieces<T: Owned>(
  arrangement: Arrangement,
  cycle: Cycle,
  piece_of: fn([Edge]) -> T,
) -> List<T> {
  edges = from_corner(arrangement, cycle)
  var pieces = List<T>(), start = 0
  pieces.reserve(edges.size)
  for end in 1..=edges.size {
    if end < edges.size and goes_on(arrangement, edges[end - 1], edges[end]) { continue }
    pieces.push(piece_of(edges[start..end]))
    start = end
  }

  pieces
}

// Returns a cycle's edges, starting at one of its corners unless it's a whole circle.
fn from_corner(arrangement: Arrangement, cycle: Cycle) -> List<Edge> {
  edges = cycle.map(edge => arrangement.edges[edge])
  last = edges[edges.size - 1]
  corner = edges.find_where(edge => not goes_on(arrangement, last, edge)) else return edges
  edges[corner..] + edges[..corner]
}

// Says whether two edges that follow each other are on one circle or one line.
fn goes_on(arrangement: Arrangement, edge: Edge, next: Edge) -> Bool {
  (:straight(a), :straight(b)) = (edge.course, next.course) else return edge.course == next.course
  arrangement.borders[a].side.step().turn_to(arrangement.borders[b].side.step()) == 0
}
