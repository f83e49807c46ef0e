import ./area
import ./cycles { Tracer, short_edges_by_depth }
import ./plots { Polygon, box, land_of, moat }
import ./samples { circles }

// Returns the rounded area of each hole in the short ground, with that of the loop around its
// patch.
fn pairs(triples: [(Int, Int, Int)], polygons: [Polygon], depth: Int = 1) -> List<(F64, F64)> {
  arrangement = Arrangement(circles(triples), land_of(polygons))
  var tracer = Tracer(arrangement)
  all = tracer.trace(arrangement, short_edges_by_depth(arrangement)[depth - 1])
  var outers = all.filter(cycle => area.enclosed(arrangement, cycle).area > 0.0)
  if each(false, true) { outers.reverse() }
  holes = all.filter(cycle => area.enclosed(arrangement, cycle).area < 0.0)
  found = owners(arrangement, outers, holes)
  List
    .filled_by(
      holes.size,
      at => (
        -area.enclosed(arrangement, holes[at]).area.round(),
        area.enclosed(arrangement, outers[found[at]]).area.round(),
      ),
    )
    .sorted_by(pair => pair)
}

test "a hole is in the patch around it, and not in one whose bounds it's in" {
  wall = [(0, 0), (1, 0), (30, 29), (30, 30)]
  expect pairs([(20, 5, 2), (5, 20, 3)], [box(0, 0, 30, 30), wall])
    == [(13.0, 421.0), (28.0, 450.0)]
}

test "a hole is in the innermost patch around it" {
  polygons = [box(-10, -10, 10, 10)] + moat(-7, -7, 7, 7) + moat(-3, -3, 3, 3)
  expect pairs([(0, 0, 1)], polygons) == [(3.0, 36.0), (64.0, 196.0), (256.0, 400.0)]
}

test "that holds for patches that reach just as far left" {
  // The two cut-outs make a moat that's pinched against the fence at (0, 0).
  (upper, lower) =
    ([(0, 0), (10, 4), (10, 0), (12, 0), (12, 6)], [(0, 0), (12, -6), (12, 0), (10, 0), (10, -4)])
  expect pairs([(7, 0, 1), (16, 0, 2)], [box(0, -10, 20, 10), upper, lower])
    == [(3.0, 40.0), (13.0, 400.0), (72.0, 400.0)]
}

test "a hole may touch the loop around its patch, at any of its corners" {
  (x, y) = each((5, 0), (10, 5), (5, 10), (0, 5))
  expect pairs([], [box(0, 0, 10, 10), [(x, y), (4, 4), (6, 6)]]) == [(5.0, 100.0)]
  expect pairs([((x - 5) / 5 * 3 + 5, (y - 5) / 5 * 3 + 5, 2)], [box(0, 0, 10, 10)])
    == [(13.0, 100.0)]
}

test "a hole isn't in a patch that lies within it and touches all of its corners" {
  // Three flat triangles stand on the sides of a fourth, which is left as a patch.
  around: List<Polygon> = [
    [(0, 0), (6, -1), (12, 0)],
    [(12, 0), (7, 7), (0, 12)],
    [(0, 12), (-1, 6), (0, 0)],
  ]

  expect pairs([(3, 3, 1)], [box(-5, -5, 15, 15)] + around) == [(3.0, 72.0), (96.0, 400.0)]
}

test "a hole may be a lens that holds neither disk's center" {
  expect pairs([(-4, 0, 5), (4, 0, 5)], [box(-10, -10, 10, 10), box(-3, -20, -2, 20)], 2)
    == [(8.0, 240.0)]
}
