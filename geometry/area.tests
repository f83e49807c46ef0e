// The error bounds decide when floats are trusted, so they're tested for themselves. A bound that's
// too small seldom shows in an answer, since that takes an area that's just at the tolerance.

import ./circle { Circle }
import ./cycles { Tracer, edges_by_depth, short_edges_by_depth }
import ./fine
import ./land { Land }
import ./places { rim_of, true_place }
import ./plots { awkward_yard, land_of }
import ./samples { awkward, circles, frame, studded }

fn expect_honest_bounds(all: [Circle], land: Land? = none) {
  arrangement = Arrangement(all, land)
  var tracer = Tracer(arrangement)
  var layers = edges_by_depth(arrangement)
  layers.append(short_edges_by_depth(arrangement))
  for layer in layers {
    if layer.is_empty() { continue }
    for boundary in tracer.trace(arrangement, layer) + [layer] {
      truth = precise.enclosed(arrangement, boundary)
      measure = enclosed(arrangement, boundary)
      expect (measure.area - truth).abs() <= measure.error <= 1e-9 * measure.area.abs()

      // The further away the origin is, the more the lever matters.
      for origin in 0..arrangement.vertices.size {
        rough = float_estimate(arrangement, origin, boundary, [])
        expect (rough.area - truth).abs() <= rough.error
      }

      for origin in [0, arrangement.edges[boundary[0]].from] {
        closer = pinned_estimate(arrangement, origin, boundary, [])
        expect (closer.area - truth).abs() <= closer.error
      }
    }
  }
}

test "a float area is within its error bound, from any origin" (seed: u64) {
  expect_honest_bounds(awkward(seed))
}

test "that holds with straight edges" (seed: u64) {
  (all, polygons) = awkward_yard(seed)
  expect_honest_bounds(all, land_of(polygons))
}

test "that holds for long edges between specks, even from far away" (seed: u64) {
  expect_honest_bounds(studded(seed) + circles([(3 << 60, -(1 << 61), 1)]))
}

test "that holds where floats misplace corners by more than usual" {
  expect_honest_bounds(circles([
    (-447608492739724, -1043640888678, 39085003),
    (182869697388270, 1512104004162073, 1639243322786748),
    (-447608503683542, 9006155576330708, 9007199254741002),
    (-40980005150017986, -1043678410287, 40532396646334494),
    (-68001602914240976, 36027753340553666, 76561193665298460),
    (-447608503683547, 33662023679825034, 33663067358235335),
  ]))
}

test "that holds for whole circles, where only the segment is rounded" {
  expect_honest_bounds(
    circles(List.filled_by(40, at => (0, 0, 1_000_000_007 * (at + 1) + at * at)))
  )
}

test "that holds for a thin frame" { expect_honest_bounds(frame(each(5, 15, 25), 5, 1)) }

test "that holds for a speck whose corners floats put at one place" {
  unit = each(1 << 55, 1 << 60)
  expect_honest_bounds(circles([
    (unit, 0, unit),
    (0, unit, unit),
    (-3 * unit, -4 * unit, 5 * unit + 12),
  ]))
}

// Seen from its own start, an edge adds just its segment. So no other edge's slack can cover it.
fn expect_honest_segments(all: [Circle]) {
  arrangement = Arrangement(all)
  for edge in arrangement.edges {
    start = true_place(arrangement, rim_of(edge), edge.from)
    end = true_place(arrangement, rim_of(edge), edge.to)
    turn = end.angle().sub(start.angle())
    radius = fine.whole(arrangement.rims[rim_of(edge)].circle.radius)
    sector = radius.mul(radius).mul(if turn.sign() > 0 { turn } else { turn.add(fine.tau) })
    triangle = start.x.mul(end.y).sub(start.y.mul(end.x)).shr(fine.places)
    segment = float_term(arrangement, edge.from, edge)
    expect fine.miss(2.0 * segment.area, sector.sub(triangle)) <= 2.0 * segment.error
  }
}

test "each edge's segment is within its own error bound" (seed: u64) {
  expect_honest_segments(studded(seed))
  expect_honest_segments(awkward(seed))
}

test "what's rounded away from a sum is kept, whichever term is larger" {
  expect split_sum(1e20, 3.0) == (1e20, 3.0) and split_sum(-3.0, 1e20) == (1e20, -3.0)
}

test "a step becomes the same float whether or not it fits in an Int" (from: Int, to: Int) {
  step = i128(to) - from
  expect to_float(step).bits() == F64(step).bits()
}

test "that holds for ties, and at the ends of the Ints" {
  step = i128(each(0, 1 << 53, 1 << 54, Int.max_value())) * each(1, -1) + each(-3..=3)
  expect to_float(step).bits() == F64(step).bits()
}

test "rounding doesn't build up along a long boundary" {
  arrangement = Arrangement(circles(List.filled_by(3_000, at => (6 * at, 0, 5))))
  boundary = edges_by_depth(arrangement)[0]

  // Each disk after the first adds a whole one, less the lens that it shares.
  disk = 25.0 * math.pi
  truth = disk + 2_999.0 * (disk - (50.0 * F64(4).atan2(3.0) - 24.0))
  rough = float_estimate(arrangement, 0, boundary, [])
  expect (rough.area - truth).abs() <= 2e-15 * truth
}
