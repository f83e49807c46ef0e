import disks { Arc, Loop, Point }
import math { pi, sum_of, tau }
import ../geometry/circle { Circle }
import ../geometry/samples { crowd, rosette }
import ./helpers { cover, is_close, labeled, rounds_to }
import ./model

// Describes each loop by its arcs' labels, with a ! before a hole.
fn shapes(loops: [Loop]) -> List<Text> {
  described = loops.map(ring => {
    labels = ring.arcs.map(arc => arc.disk.label).sorted().join(" ")
    if ring.is_hole { "! {labels}" } else { labels }
  })

  described.sorted()
}

test "two disks that cross are outlined by two arcs at each depth" {
  coverage = cover([(0, 0, 5), (6, 0, 5)])
  expect shapes(coverage.outline()) == ["0 1"] and shapes(coverage.outline(2)) == ["0 1"]
  expect coverage.outline(3) == []

  arc = coverage.outline(2)[0].arcs.first_where(arc => arc.disk.label == "0")
    else panic("it's there")
  expect arc.start == Point { x: 3.0, y: -4.0 } and arc.end == Point { x: 3.0, y: 4.0 }
  expect is_close(arc.sweep, 2.0 * F64(4).atan2(3.0))
    and is_close(arc.start_angle, tau - arc.sweep / 2.0)
}

test "a disk inside another, or a copy of it, leaves the union's outline as it was" {
  inner = each((0, 0, 2), (0, 3, 2), (0, 0, 5))
  expect cover([(0, 0, 5), inner]).outline() == cover([(0, 0, 5)]).outline()
}

test "a ring of disks has a hole, which can have an island in it" {
  ring = [(0, 0, 6), (10, 0, 6), (0, 10, 6), (10, 10, 6)]
  expect shapes(cover(ring).outline()) == ["! 0 1 2 3", "0 1 2 3"]
  expect shapes(cover([ring[0], ring[1], ring[2], ring[3], (5, 5, 1)]).outline())
    == ["! 0 1 2 3", "0 1 2 3", "4"]
}

test "a ring of disks that only touch is four whole circles" {
  loops = cover([(0, 0, 1), (2, 0, 1), (0, 2, 1), (2, 2, 1)]).outline()
  expect shapes(loops) == ["0", "1", "2", "3"]
  expect loops.all(ring => ring.arcs[0].sweep == tau and is_close(ring.area, pi))
}

test "a ring keeps its hole if one of its links only touches" {
  coverage = cover([(0, 0, 5), (10, 0, 5), (9, 8, 5), (1, 8, 5)])
  loops = coverage.outline().sorted_by(ring => ring.is_hole)
  expect rounds_to(coverage.area(), "290.375986") and shapes(loops) == ["! 0 1 2 3", "0 1 2 3"]
  expect rounds_to(loops[0].area, "295.727810") and rounds_to(loops[1].area, "5.351823")
  expect loops.all(ring => ring.arcs.any(arc => arc.start == Point { x: 5.0, y: 0.0 }))
}

test "a ring falls in two, with no hole, if two of its links only touch" {
  coverage = cover([(0, 0, 5), (10, 0, 5), (10, 8, 5), (0, 8, 5)])
  expect rounds_to(coverage.area(), "297.809154") and shapes(coverage.outline()) == ["0 3", "1 2"]
  expect coverage.outline().all(ring => rounds_to(ring.area, "148.904577"))
}

test "a pinhole is found however large the disks around it are" {
  // Three rims pass through the origin. Then one of them draws back, or reaches over it.
  unit = each(1, 1 << 30, 1 << 60)
  reach = each(-1, 0, 1)
  coverage = cover([
    (5 * unit, 0, 5 * unit + reach),
    (-3 * unit, 4 * unit, 5 * unit),
    (-3 * unit, -4 * unit, 5 * unit),
  ])

  expect shapes(coverage.outline()) == if reach < 0 { ["! 0 1 2", "0 1 2"] } else { ["0 1 2"] }
  expect shapes(coverage.outline(3)) == if reach > 0 { ["0 1 2"] } else { [] }
}

fn point_on(arc: Arc, part: F64, outward: F64 = 0.0) -> Point {
  angle = arc.start_angle + part * arc.sweep
  radius = F64(arc.disk.radius) + outward
  Point { x: F64(arc.disk.x) + radius * angle.cos(), y: F64(arc.disk.y) + radius * angle.sin() }
}

fn distance(a: Point, b: Point) -> F64 { (a.x - b.x).hypot(a.y - b.y) }

fn depth_at(all: [Circle], point: Point) -> Int {
  all.count(
    circle => distance(point, Point { x: F64(circle.x), y: F64(circle.y) }) < F64(circle.radius)
  )
}

// Green's theorem, from nothing but what the arc says.
fn area_under(arc: Arc) -> F64 {
  shift = F64(arc.disk.x) * (arc.end.y - arc.start.y) - F64(arc.disk.y) * (arc.end.x - arc.start.x)
  (F64(arc.disk.radius * arc.disk.radius) * arc.sweep + shift) / 2.0
}

fn expect_true_outlines(all: [Circle]) {
  coverage = disks.cover(labeled(all))
  cells = model.cells(all)
  for depth in 1..=all.size {
    loops = coverage.outline(depth)
    for ring in loops {
      for at, arc in ring.arcs {
        next = ring.arcs[(at + 1) % ring.arcs.size]
        expect arc.end == next.start and (ring.arcs.size == 1 or arc.disk != next.disk)
        expect distance(point_on(arc, 0.0), arc.start) < 1e-12
          and distance(point_on(arc, 1.0), arc.end) < 1e-12
        expect depth_at(all, point_on(arc, 0.4321, -1e-11)) >= depth
        expect depth_at(all, point_on(arc, 0.4321, 1e-11)) < depth
      }

      expect (sum_of(ring.arcs, area_under) - signed_area(ring)).abs() < 1e-11
    }

    expect (sum_of(loops, signed_area) - model.area(cells, depth)).abs() < 1e-9
    expect loops.count(ring => not ring.is_hole) == model.piece_count(cells, depth)
  }
}

fn signed_area(ring: Loop) -> F64 {
  if ring.is_hole { -ring.area } else { ring.area }
}

test "loops close, run along the boundary, and are one for each piece of ground" (seed: u64) {
  expect_true_outlines(crowd(seed))
}

test "that holds with many circles through one point" { expect_true_outlines(rosette()) }

test "turning, enlarging and moving the disks changes only the scale" (seed: u64) {
  // Multiplying by 3 + 4i turns the plane and makes it five times as large.
  unit = each(1_000_003, (1 << 57) + 1)
  all = crowd(seed)
  small = disks.cover(labeled(all))
  large = disks.cover(labeled(all.map(circle => Circle {
    x: (3 * circle.x - 4 * circle.y) * unit + 987_654_321_987,
    y: (4 * circle.x + 3 * circle.y) * unit - (1 << 60),
    radius: 5 * circle.radius * unit,
  })))

  scale = 25.0 * F64(unit) * F64(unit)
  for depth in 1..=all.size {
    expect shapes(large.outline(depth)) == shapes(small.outline(depth))
    expect is_close(large.area(depth), small.area(depth) * scale, 1e-9)
    expect is_close(
      large.loss("0", depth) else -1.0,
      (small.loss("0", depth) else -2.0) * scale,
      1e-9,
    )
  }
}
