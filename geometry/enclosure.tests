import big { Integer }
import random
import ./area
import ./cycles { Tracer, short_edges_by_depth }
import ./fine
import ./places { seen_from }
import ./plots { Polygon, awkward_yard, box, land_of, yard }
import ./samples { circles, crowd }

const origin = Corner { x: 0, y: 0 }

fn offset(from: fine.Point, to: fine.Point) -> fine.Point {
  fine.Point { x: to.x.sub(from.x), y: to.y.sub(from.y) }
}

fn place_of(corner: Corner) -> fine.Point {
  fine.Point { x: fine.of(corner.x), y: fine.of(corner.y) }
}

// Returns the angle that a watcher turns through to follow an edge. From inside a disk, that's
// always clockwise. From anywhere else, it's less than half a turn.
fn turn_along(arrangement: Arrangement, edge: Edge, watcher: fine.Point) -> Integer {
  ends = [edge.from, edge.to].map(vertex => offset(watcher, seen_from(arrangement, origin, vertex)))
  turn = ends[1].angle().sub(ends[0].angle())
  if edge.course is :clockwise(rim) {
    circle = arrangement.rims[rim].circle
    radial = offset(place_of(circle.center()), watcher)
    room = fine.of(circle.radius).pow(2).sub(radial.x.pow(2)).sub(radial.y.pow(2)).shr(fine.places)
    if not room.negative and not fine.is_noise(room) {
      return if turn.negative { turn } else { turn.sub(fine.tau) }
    }
  }

  if turn.abs().compare(fine.pi) < 0 { turn } else { turn.sub(fine.tau.mul_int(turn.sign())) }
}

// Returns the vertex that an edge starts at, and any that it passes because it joins several
// dividers.
fn vertices_on(arrangement: Arrangement, edge: Edge) -> List<Int> {
  if edge.course is not :straight(_) { return [edge.from] }
  var found: List<Int> = [edge.from]
  for divider in arrangement.border_dividers {
    part = arrangement.edges[divider.edge]
    if part.course == edge.course and found.last() == part.from and part.to != edge.to {
      found.push(part.to)
    }
  }

  found
}

// Tries the loop around each short patch on each vertex of the land that isn't on it.
fn expect_true_enclosures(all: [Circle], polygons: [Polygon]) {
  arrangement = Arrangement(all, land_of(polygons))
  on_land = arrangement.edges.filter(edge => edge.course is not :counterclockwise(_))
  vertices = Set.of(on_land.map(edge => edge.from))
    .filter(vertex => arrangement.vertices[vertex].place is not :lone(_))
  var tracer = Tracer(arrangement)
  for layer in short_edges_by_depth(arrangement) {
    for cycle in tracer.trace(arrangement, layer) {
      if area.enclosed(arrangement, cycle).area < 0.0 { continue }
      enclosure = Enclosure(arrangement, cycle)
      edges = cycle.map(edge => arrangement.edges[edge])
      on_loop = edges.flat_map(edge => vertices_on(arrangement, edge))
      for vertex in vertices {
        if on_loop.has(vertex) { continue }
        watcher = seen_from(arrangement, origin, vertex)
        var turned = fine.of(0)
        for edge in edges { turned = turned.add(turn_along(arrangement, edge, watcher)) }
        is_held = enclosure.holds(Spot.at_vertex(arrangement, vertex))
        expect fine.is_noise(if is_held { turned.sub(fine.tau) } else { turned })
      }
    }
  }
}

test "a loop holds just the spots that it winds around" (seed: u64) {
  set_time_limit(120s)
  expect_true_enclosures(crowd(seed).first_items(3), yard(seed).first_items(2))
}

test "that holds for calls that are too close for floats" (seed: u64) {
  set_time_limit(120s)
  (all, polygons) = awkward_yard(seed)
  expect_true_enclosures(all, polygons)
}

test "that holds for an arc that goes nearly all the way around" {
  // A thin drive joins the large disk to the fence, and has spots inside it and all around it.
  (x, y) = (each(-1, 1), each(-1, 1))
  around = [(0, 0), (-9, 9), (9, 9), (9, -9), (-9, -9), (0, 12), (12, 0), (0, -12), (-12, 0)]
  expect_true_enclosures(
    circles([(0, 0, 10)]),
    [box(-20, -20, 20, 20), [(2 * x, 4 * y), (10 * x, 30 * y), (11 * x, 30 * y)]]
      + around.map(((left, bottom)) => [(left, bottom), (left + 1, bottom), (left, bottom + 1)]),
  )
}

// Tries every stretch, with no help from bounds or bands.
fn plainly_holds(enclosure: Enclosure, spot: Spot) -> Bool {
  var is_held = false
  for at, stretch in enclosure.stretches {
    ends_above = enclosure.stretches[(at + 1) % enclosure.stretches.size].start.compare_y(spot) > 0
    is_level = (stretch.start.compare_y(spot) > 0) != ends_above
    if is_level and stretch.passes_right_of(spot, ends_above) { is_held = not is_held }
  }

  is_held
}

// The cells that are tried are within about `reach` of the origin.
fn expect_sound_shortcuts(edit rng: random.Rng, all: [Circle], polygons: [Polygon], reach: Int) {
  // Enlarging the plot leaves room for many cells beside each arc and side.
  unit = each(1, 7, 1 << 55)
  arrangement = Arrangement(
    all.map(one => Circle { x: one.x * unit, y: one.y * unit, radius: one.radius * unit }),
    land_of(polygons.map(polygon => polygon.map(((x, y)) => (x * unit, y * unit)))),
  )

  var tracer = Tracer(arrangement)
  for cycle in tracer.trace(arrangement, short_edges_by_depth(arrangement)[0]) {
    if area.enclosed(arrangement, cycle).area < 0.0 { continue }
    enclosure = Enclosure(arrangement, cycle)
    for stretch in enclosure.stretches { expect enclosure.may_pass(stretch.start.cell.bounds()) }
    for _ in 0..100 {
      (x, y) =
        (rng.below(2 * reach * unit) - reach * unit, rng.below(2 * reach * unit) - reach * unit)
      corners =
        List.filled_by(2, _ => Corner { x: x + rng.below(3 * unit), y: y + rng.below(3 * unit) })
      held = corners.map(corner => plainly_holds(enclosure, Spot.at_corner(corner)))
      expect corners.map(corner => enclosure.holds(Spot.at_corner(corner))) == held
      expect held[0] == held[1]
        or enclosure.may_pass(corners[0].bounds().union(corners[1].bounds()))
    }
  }
}

test "a loop passes between any spot that it holds and any that it doesn't" (seed: u64) {
  var rng = random.new(seed)
  expect_sound_shortcuts(edit rng, crowd(seed).first_items(3), yard(seed), 7)
}

test "that holds for a comb whose slanting teeth get bands, and have disks on them" (seed: u64) {
  var rng = random.new(seed)
  lean = rng.below(61) - 30
  tooth: Polygon = [(-lean, -60), (1 - lean, -60), (lean, 50)]
  teeth = List.filled_by(10, at => tooth.map(((x, y)) => (x + 5 * at - 25, y)))
  all = circles(
    List.filled_by(rng.below(4), _ => (rng.below(80) - 40, rng.below(80) - 40, 1 + rng.below(12)))
  )
  expect_sound_shortcuts(edit rng, all, [box(-60, -60, 60, 60)] + teeth, 60)
}
