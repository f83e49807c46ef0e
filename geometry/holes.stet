// Finds which patch of short ground each hole is in.

import ./arrangement { Arrangement }
import ./cycles { Cycle }
import ./enclosure { Enclosure }
import ./side { Bounds }
import ./spot { Spot }
import ./tree { Tree }

// A spot that shows where a hole is, and its vertex if it has one.
data Sample { spot: Spot, vertex: Int? }

// `outers` go around the patches at one depth, and `holes` go around their holes. Returns the index
// of each hole's patch.
pub fn owners(arrangement: Arrangement, outers: [Cycle], holes: [Cycle]) -> List<Int> {
  if holes.is_empty() { return [] }
  samples = holes.map(hole => samples_of(arrangement, hole))
  cells = samples.map(of_hole => of_hole[0].spot.cell)
  tree = Tree(cells.map(cell => Bounds { low: cell, high: cell }))

  // A patch can lie in another's hole, and then both go around its own holes. If the inner one's
  // bounds start further right, it's tried first and keeps them. If not, the areas could be too
  // close to tell as well, but the inner one goes around fewer holes.
  reaches = outers.map(outer => Enclosure(arrangement, outer).bounds())
  order = List.filled_by(outers.size, index => index).sorted_by(index => reaches[index].low.x)
  var found: List<Int?> = List.filled(holes.size, none), counts = List.filled(outers.size, 0)
  for index in reverse order {
    near = tree.within(reaches[index]).filter(hole => {
      not (found[hole] is some(other) and reaches[other].low.x > reaches[index].low.x)
    })

    if near.is_empty() { continue }
    enclosure = Enclosure(arrangement, outers[index])
    vertices = Set.of(outers[index].map(edge => arrangement.edges[edge].from))
    inside = near.filter(hole => {
      off_loop = samples[hole].first_where(sample => not sample.is_among(vertices))
      off_loop is some(sample) and enclosure.holds(sample.spot)
    })

    counts[index] = inside.size
    for hole in inside {
      if found[hole] is some(other) and counts[other] < inside.size { continue }
      found[hole] = index
    }
  }

  found.map(owner => owner else panic("every hole is in a patch"))
}

// A loop that goes around a hole touches it once at most, or its patch would be in two pieces. So
// two of the hole's vertices are enough. A hole with only one is a whole disk, which has no short
// ground in it, so its center will do.
fn samples_of(arrangement: Arrangement, hole: Cycle) -> List<Sample> {
  edges = hole.first_items(2).map(edge => arrangement.edges[edge])
  if edges is [only] and only.course is :clockwise(rim) {
    return [Sample { spot: Spot.at_corner(arrangement.rims[rim].circle.center()), vertex: none }]
  }

  edges.map(edge => Sample { spot: Spot.at_vertex(arrangement, edge.from), vertex: edge.from })
}

fn Sample.is_among(self, vertices: Set<Int>) -> Bool {
  @vertex is some(vertex) and vertices.has(vertex)
}
