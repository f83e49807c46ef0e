// Finds which patch of short ground each hole is in.

import ./arrangement { Arrangement }
import ./cycles { Cycle }
import ./enclosure { Enclosure }
import ./span { Span }
import ./spot { Spot }
import ./tree { Tree }

// A spot that shows where a hole is, and its vertex if it has one.
data Sample { spot: Spot, vertex: Int? }

// `outers` go around the patches at one depth, and `holes` go around their holes. Returns the index
// of each hole's patch.
pub fn owners(arrangement: Arrangement, outers: [Cycle], holes: [Cycle]) -> List<Int> {
  if holes.is_empty() { return [] }
  samples = holes.map(hole => samples_of(arrangement, hole))
  tree = Tree(samples.map(of_hole => of_hole[0].spot.cell.bounds()))
  held = outers.map(outer => holes_inside(arrangement, outer, samples, tree))

  // A patch can lie in another's hole, and then both go around its own holes. Their areas could be
  // too close to tell apart, but the inner one goes around fewer holes, so it has the last word.
  counts = held.map(spans => spans.sum(span => span.size()))
  var in_order: List<Int?> = List.filled(holes.size, none)
  for outer in List.filled_by(outers.size, index => index).sorted_by(index => -counts[index]) {
    for span in held[outer] { in_order[span.from..span.to].fill(outer) }
  }

  var found = List.filled(holes.size, 0)
  for at, hole in tree.order {
    found[hole] = in_order[at] else panic("every hole is in a patch")
  }

  found
}

// Returns the holes that a loop goes around, as spans of the tree's order. One hole stands for a
// whole group that the loop doesn't pass through.
fn holes_inside(
  arrangement: Arrangement,
  outer: Cycle,
  samples: [List<Sample>],
  tree: Tree,
) -> List<Span> {
  enclosure = Enclosure(arrangement, outer)
  near =
    tree.groups(cells => cells.overlaps(enclosure.bounds()), cells => not enclosure.may_pass(cells))
  if near.is_empty() { return [] }
  vertices = Set.of(outer.map(edge => arrangement.edges[edge].from))
  near.filter(span => {
    off_loop = samples[tree.order[span.from]].first_where(sample => not sample.is_among(vertices))
    off_loop is some(sample) and enclosure.holds(sample.spot)
  })
}

// A loop that goes around a hole touches it once at most, or its patch would be in two pieces. So
// two of the hole's vertices are enough. A hole with only one is a whole disk, which has no short
// ground in it, so its center will do.
fn samples_of(arrangement: Arrangement, hole: Cycle) -> List<Sample> {
  edges = hole.first_items(2).map(edge => arrangement.edges[edge])
  if edges is [only] and only.course is :clockwise(rim) {
    return [Sample { spot: Spot.at_corner(arrangement.rims[rim].circle.center()), vertex: none }]
  }

  edges.map(edge => Sample { spot: Spot.at_vertex(arrangement, edge.from), vertex: edge.from })
}

fn Sample.is_among(self, vertices: Set<Int>) -> Bool {
  @vertex is some(vertex) and vertices.has(vertex)
}
