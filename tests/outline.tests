import disks { Coverage, Point }
import math { pi, sum_of, tau }
import ../geometry/circle { Circle }
import ../geometry/samples { crowd, rosette }
import ./helpers {
  area_under, as_plot_loop, cover, depth_at, distance, is_close, labeled, moved_circle, point_on,
  rounds_to, shapes, signed_area,
}
import ./model

fn shapes_at(coverage: Coverage, depth: Int = 1) -> List<Text> {
  shapes(coverage.outline(depth).map(as_plot_loop))
}

test "two disks that cross are outlined by two arcs at each depth" {
  coverage = cover([(0, 0, 5), (6, 0, 5)])
  expect shapes_at(coverage) == ["0 1"] and shapes_at(coverage, 2) == ["0 1"]
  expect coverage.outline(3) == []

  arc = coverage.outline(2)[0].arcs.first_where(arc => arc.disk.label == "0")
    else panic("it's there")
  expect arc.start == Point { x: 3.0, y: -4.0 } and arc.end == Point { x: 3.0, y: 4.0 }
  expect is_close(arc.sweep, 2.0 * F64(4).atan2(3.0))
    and is_close(arc.start_angle, tau - arc.sweep / 2.0)
}

test "a disk inside another, or a copy of it, leaves the union's outline as it was" {
  inner = each((0, 0, 2), (0, 3, 2), (0, 0, 5))
  expect cover([(0, 0, 5), inner]).outline() == cover([(0, 0, 5)]).outline()
}

test "a ring of disks has a hole, which can have an island in it" {
  ring = [(0, 0, 6), (10, 0, 6), (0, 10, 6), (10, 10, 6)]
  expect shapes_at(cover(ring)) == ["!0 1 2 3", "0 1 2 3"]
  expect shapes_at(cover([ring[0], ring[1], ring[2], ring[3], (5, 5, 1)]))
    == ["!0 1 2 3", "0 1 2 3", "4"]
}

test "a ring of disks that only touch is four whole circles" {
  coverage = cover([(0, 0, 1), (2, 0, 1), (0, 2, 1), (2, 2, 1)])
  expect shapes_at(coverage) == ["0", "1", "2", "3"]
  expect coverage.outline().all(ring => ring.arcs[0].sweep == tau and is_close(ring.area, pi))
}

test "a ring keeps its hole if one of its links only touches" {
  coverage = cover([(0, 0, 5), (10, 0, 5), (9, 8, 5), (1, 8, 5)])
  loops = coverage.outline().sorted_by(ring => ring.is_hole)
  expect rounds_to(coverage.area(), "290.375986") and shapes_at(coverage) == ["!0 1 2 3", "0 1 2 3"]
  expect rounds_to(loops[0].area, "295.727810") and rounds_to(loops[1].area, "5.351823")
  expect loops.all(ring => ring.arcs.any(arc => arc.start == Point { x: 5.0, y: 0.0 }))
}

test "a ring falls in two, with no hole, if two of its links only touch" {
  coverage = cover([(0, 0, 5), (10, 0, 5), (10, 8, 5), (0, 8, 5)])
  expect rounds_to(coverage.area(), "297.809154") and shapes_at(coverage) == ["0 3", "1 2"]
  expect coverage.outline().all(ring => rounds_to(ring.area, "148.904577"))
}

test "a pinhole is found however large the disks around it are" {
  // Three rims pass through the origin. Then one of them draws back, or reaches over it.
  unit = each(1, 1 << 30, 1 << 60)
  reach = each(-1, 0, 1)
  coverage = cover([
    (5 * unit, 0, 5 * unit + reach),
    (-3 * unit, 4 * unit, 5 * unit),
    (-3 * unit, -4 * unit, 5 * unit),
  ])

  expect shapes_at(coverage) == if reach < 0 { ["!0 1 2", "0 1 2"] } else { ["0 1 2"] }
  expect shapes_at(coverage, 3) == if reach > 0 { ["0 1 2"] } else { [] }
}

fn expect_true_outlines(all: [Circle]) {
  coverage = disks.cover(labeled(all))
  cells = model.cells(all)
  for depth in 1..=all.size {
    loops = coverage.outline(depth).map(as_plot_loop)
    for ring in loops {
      for at, piece in ring.pieces {
        (:arc(arc, _), :arc(next, _)) = (piece, ring.pieces[(at + 1) % ring.pieces.size])
          else panic("only a plot has straight pieces")
        expect arc.end == next.start and (ring.pieces.size == 1 or arc.disk != next.disk)
        expect distance(point_on(piece, 0.0), arc.start) < 1e-12
          and distance(point_on(piece, 1.0), arc.end) < 1e-12
        expect depth_at(all, point_on(piece, 0.4321, 1e-11)) >= depth
        expect depth_at(all, point_on(piece, 0.4321, -1e-11)) < depth
      }

      expect (sum_of(ring.pieces, area_under) - signed_area(ring)).abs() < 1e-11
    }

    expect (sum_of(loops, signed_area) - model.area(cells, depth)).abs() < 1e-9
    expect loops.count(ring => not ring.is_hole) == model.piece_count(cells, depth)
  }
}

test "loops close, run along the boundary, and are one for each piece of ground" (seed: u64) {
  expect_true_outlines(crowd(seed))
}

test "that holds with many circles through one point" { expect_true_outlines(rosette()) }

test "turning, enlarging and moving the disks changes only the scale" (seed: u64) {
  unit = each(1_000_003, (1 << 57) + 1)
  all = crowd(seed)
  small = disks.cover(labeled(all))
  large = disks.cover(labeled(all.map(circle => moved_circle(circle, unit))))
  scale = 25.0 * F64(unit) * F64(unit)
  for depth in 1..=all.size {
    expect shapes_at(large, depth) == shapes_at(small, depth)
    expect is_close(large.area(depth), small.area(depth) * scale, 1e-9)
    expect is_close(
      large.loss("0", depth) else -1.0,
      (small.loss("0", depth) else -2.0) * scale,
      1e-9,
    )
  }
}
