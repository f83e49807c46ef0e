// The loops of small, crowded plots, checked against the ground on either side of them.

import disks { Piece, PlotLoop, Point }
import math { sum_of, tau }
import ../geometry/circle { Circle }
import ../geometry/plots { Polygon, box, is_in_plot, yard }
import ../geometry/samples { circles, crowd, rosette }
import ./helpers {
  area_under, cover_moved, depth_at, distance, is_close, labeled, moved, plot_of, point_on, shapes,
  signed_area,
}
import ./model

fn could_be_one(piece: Piece, next: Piece) -> Bool {
  match (piece, next) {
    (:arc(a, _), :arc(b, _)) => a.disk == b.disk
    (:straight(a, b), :straight(_, c)) =>
      ((b.x - a.x) * (c.y - b.y) - (b.y - a.y) * (c.x - b.x)).abs() < 1e-12
    else => false
  }
}

// Says whether a point is on a piece, but not at its end.
fn passes(piece: Piece, point: Point) -> Bool {
  if distance(point, piece.end()) < 1e-10 { return false }
  part = match piece {
    :arc(arc, direction) => {
      angle = (point.y - F64(arc.disk.y)).atan2(point.x - F64(arc.disk.x))
      turned = direction.sign * (angle - arc.start_angle)
      (turned - tau * (turned / tau + 1e-13).floor()) / arc.sweep
    }
    :straight(start, end) => distance(start, point) / distance(start, end)
  }

  part < 1.0 and distance(point_on(piece, part), point) < 1e-10
}

// `cells` is the model's idea of some ground, and `is_wanted` says whether a point is in it.
fn expect_true_loops(loops: [PlotLoop], cells: [model.Cell], is_wanted: fn(Point) -> Bool) {
  for ring in loops {
    for at, piece in ring.pieces {
      next = ring.pieces[(at + 1) % ring.pieces.size]
      expect piece.end() == next.start()
        and (ring.pieces.size == 1 or not could_be_one(piece, next))
      expect distance(point_on(piece, 0.0), piece.start()) < 1e-12
        and distance(point_on(piece, 1.0), piece.end()) < 1e-12
      expect is_wanted(point_on(piece, 0.4321, 1e-11))
        and not is_wanted(point_on(piece, 0.4321, -1e-11))
      expect ring.pieces.size == 1 or ring.pieces.count(other => passes(other, piece.start())) == 1
      if piece is :arc(arc, _) {
        expect 0.0 <= arc.start_angle <= tau and 0.0 < arc.sweep <= tau
      }
    }

    expect (sum_of(ring.pieces, area_under) - signed_area(ring)).abs() < 1e-11
  }

  expect (sum_of(loops, signed_area) - model.area(cells, 0)).abs() < 1e-9
  expect loops.count(ring => not ring.is_hole) == model.piece_count(cells, 0)
}

fn expect_true_outlines(all: [Circle], polygons: [Polygon]) {
  coverage = disks.cover_plot(labeled(all), plot_of(polygons))
  cells = model.cells(all, polygons)
  for depth in 1..=coverage.max_depth() + 1 {
    expect_true_loops(
      coverage.outline(depth),
      cells.filter(cell => cell.disks.size >= depth),
      point => is_in_plot(polygons, point.x, point.y) and depth_at(all, point) >= depth,
    )

    expect_true_loops(
      coverage.short_outline(depth),
      cells.filter(cell => cell.disks.size < depth),
      point => is_in_plot(polygons, point.x, point.y) and depth_at(all, point) < depth,
    )
  }
}

test "loops close, run along the boundary, and are one for each piece of ground" (seed: u64) {
  expect_true_outlines(crowd(seed).first_items(each(3, 14)), yard(seed))
}

test "that holds with many circles and sides through one point" {
  expect_true_outlines(rosette(), [
    box(-9, -9, 9, 9),
    box(0, 0, 3, 3),
    [(0, 0), (-4, -3), (-3, -4)],
  ])
}

test "that holds where a rim's crossing is a thousandth away from a point of tangency" {
  all = circles([(0, 1, 3), (1, -1, 5), (3, 5, 4), (5, 4, 5)])
  expect_true_outlines(all, [box(-4, -2, 6, 6)])
}

// A whole circle has no corner.
fn corners_of(loops: [PlotLoop]) -> List<Point> {
  loops
    .filter(ring => ring.pieces.size > 1)
    .flat_map(ring => ring.pieces.map(piece => piece.start()))
}

test "turning, enlarging and moving a plot changes only the scale" (seed: u64) {
  unit = each(1_000_003, (1 << 56) + 1)
  (all, polygons) = (crowd(seed), yard(seed))
  small = disks.cover_plot(labeled(all), plot_of(polygons))
  large = cover_moved(all, polygons, unit)
  scale = 25.0 * F64(unit) * F64(unit)
  for depth in 1..=all.size + 1 {
    expect shapes(large.outline(depth)) == shapes(small.outline(depth))
    expect is_close(large.area(depth), small.area(depth) * scale, 1e-9)
    expect shapes(large.short_outline(depth)) == shapes(small.short_outline(depth))
    expect is_close(large.short_area(depth), small.short_area(depth) * scale, 1e-9)

    found = corners_of(large.outline(depth) + large.short_outline(depth))
    (x, y) = moved(0, 0, unit)
    for corner in corners_of(small.outline(depth) + small.short_outline(depth)) {
      wanted = Point {
        x: (3.0 * corner.x - 4.0 * corner.y) * F64(unit) + F64(x),
        y: (4.0 * corner.x + 3.0 * corner.y) * F64(unit) + F64(y),
      }

      expect found.any(
        point => distance(point, wanted) < 2e-13 * F64(unit) + 5e-16 * wanted.y.abs()
      )
    }
  }
}
