import big { Integer }
import random
import ./area
import ./cycles { Tracer, short_edges_by_depth }
import ./fine
import ./places { seen_from }
import ./plots { Polygon, awkward_yard, box, land_of, yard }
import ./samples { circles, crowd }

const origin = Corner { x: 0, y: 0 }

fn offset(from: fine.Point, to: fine.Point) -> fine.Point {
  fine.Point { x: to.x.sub(from.x), y: to.y.sub(from.y) }
}

fn place_of(corner: Corner) -> fine.Point {
  fine.Point { x: fine.of(corner.x), y: fine.of(corner.y) }
}

// Returns the angle that a watcher turns through to follow an edge. From inside a disk, that's
// always clockwise. From anywhere else, it's less than half a turn.
fn turn_along(arrangement: Arrangement, edge: Edge, watcher: fine.Point) -> Integer {
  ends = [edge.from, edge.to].map(vertex => offset(watcher, seen_from(arrangement, origin, vertex)))
  turn = ends[1].angle().sub(ends[0].angle())
  if edge.course is :clockwise(rim) {
    circle = arrangement.rims[rim].circle
    radial = offset(place_of(circle.center()), watcher)
    room = fine.of(circle.radius).pow(2).sub(radial.x.pow(2)).sub(radial.y.pow(2)).shr(fine.places)
    if not room.negative and not fine.is_noise(room) {
      return if turn.negative { turn } else { turn.sub(fine.tau) }
    }
  }

  if turn.abs().compare(fine.pi) < 0 { turn } else { turn.sub(fine.tau.mul_int(turn.sign())) }
}

// Returns the vertex that an edge starts at, and any that it passes because it joins several
// pieces.
fn vertices_on(arrangement: Arrangement, edge: Edge) -> List<Int> {
  if edge.course is not :straight(_) { return [edge.from] }
  var found: List<Int> = [edge.from]
  for piece in arrangement.edges[..arrangement.piece_count] {
    if piece.course == edge.course and found.last() == piece.from and piece.to != edge.to {
      found.push(piece.to)
    }
  }

  found
}

// Tries the loop around each short patch on each vertex of the land that isn't on it.
fn expect_true_enclosures(all: [Circle], polygons: [Polygon]) {
  arrangement = Arrangement(all, land_of(polygons))
  on_land = arrangement.edges.filter(edge => edge.course is not :counterclockwise(_))
  vertices = Set.of(on_land.map(edge => edge.from))
    .filter(vertex => arrangement.vertices[vertex].place is not :lone(_))
  var tracer = Tracer(arrangement)
  for layer in short_edges_by_depth(arrangement) {
    for cycle in tracer.trace(arrangement, layer) {
      if area.enclosed(arrangement, cycle).area < 0.0 { continue }
      enclosure = Enclosure(arrangement, cycle)
      edges = cycle.map(edge => arrangement.edges[edge])
      on_loop = edges.flat_map(edge => vertices_on(arrangement, edge))
      for vertex in vertices {
        if on_loop.has(vertex) { continue }
        watcher = seen_from(arrangement, origin, vertex)
        var turned = fine.of(0)
        for edge in edges { turned = turned.add(turn_along(arrangement, edge, watcher)) }
        is_held = enclosure.holds(Spot.at_vertex(arrangement, vertex))
        expect fine.is_noise(if is_held { turned.sub(fine.tau) } else { turned })
      }
    }
  }
}

test "a loop holds just the spots that it winds around" (seed: u64) {
  set_time_limit(120s)
  expect_true_enclosures(crowd(seed).first_items(3), yard(seed).first_items(2))
}

test "that holds for calls that are too close for floats" (seed: u64) {
  set_time_limit(120s)
  (all, polygons) = awkward_yard(seed)
  expect_true_enclosures(all, polygons)
}

test "that holds for an arc that goes nearly all the way around" {
  // A thin drive joins the large disk to the fence, and has spots inside it and all around it.
  (x, y) = (each(-1, 1), each(-1, 1))
  around = [(0, 0), (-9, 9), (9, 9), (9, -9), (-9, -9), (0, 12), (12, 0), (0, -12), (-12, 0)]
  expect_true_enclosures(
    circles([(0, 0, 10)]),
    [box(-20, -20, 20, 20), [(2 * x, 4 * y), (10 * x, 30 * y), (11 * x, 30 * y)]]
      + around.map(((left, bottom)) => [(left, bottom), (left + 1, bottom), (left, bottom + 1)]),
  )
}

test "a loop holds all or none of the spots in cells that it doesn't pass" (seed: u64) {
  // Enlarging the plot leaves room for many cells beside each arc and side.
  var rng = random.new(seed)
  unit = each(1, 7, 1 << 58)
  arrangement = Arrangement(
    crowd(seed)
      .first_items(3)
      .map(one => Circle { x: one.x * unit, y: one.y * unit, radius: one.radius * unit }),
    land_of(yard(seed).map(polygon => polygon.map(((x, y)) => (x * unit, y * unit)))),
  )

  var tracer = Tracer(arrangement)
  for cycle in tracer.trace(arrangement, short_edges_by_depth(arrangement)[0]) {
    if area.enclosed(arrangement, cycle).area < 0.0 { continue }
    enclosure = Enclosure(arrangement, cycle)
    for stretch in enclosure.stretches { expect enclosure.may_pass(stretch.start.cell.bounds()) }
    for _ in 0..100 {
      (x, y) = (rng.below(12 * unit) - 4 * unit, rng.below(12 * unit) - 4 * unit)
      corners =
        List.filled_by(3, _ => Corner { x: x + rng.below(3 * unit), y: y + rng.below(3 * unit) })
      cells = corners[0].bounds().union(corners[1].bounds()).union(corners[2].bounds())
      held = corners.count(corner => enclosure.holds(Spot.at_corner(corner)))
      expect held is 0 | 3 or enclosure.may_pass(cells)
    }
  }
}
