// The arcs of disks of any size and in any place, compared with fine arithmetic.

import disks { Arc, Disk, Point }
import math { sum_of, tau }
import ../geometry/circle { Circle }
import ../geometry/fine
import ../geometry/samples { awkward, circles, frame }
import ./fine_model
import ./helpers { labeled }

fn rim(disk: Disk) -> Circle { Circle { x: disk.x, y: disk.y, radius: disk.radius } }

// Says whether a point is at an offset from a circle's center, to within what the README promises.
fn is_at(point: Point, circle: Circle, offset: fine.Point) -> Bool {
  [(point.x, circle.x, offset.x), (point.y, circle.y, offset.y)].all(((found, center, part)) => {
    fine.miss(found, fine.of(center).add(part)) <= 3e-16 * found.abs() + 2e-15 * F64(circle.radius)
  })
}

fn expect_true_ends(before: Arc, arc: Arc) {
  circle = rim(arc.disk)
  expect 0.0 <= arc.start_angle <= tau and 0.0 <= arc.sweep <= tau and before.end == arc.start
  if before == arc {
    expect arc.start_angle == 0.0 and arc.sweep == tau
    expect is_at(arc.start, circle, fine.Point { x: fine.of(circle.radius), y: fine.of(0) })
    return
  }

  (enters, leaves) = fine.crossings(circle, rim(before.disk)) else panic("joined arcs' rims meet")
  expect [enters, leaves].any(corner => {
    is_at(arc.start, circle, corner) and fine.miss(arc.start_angle, corner.angle()) < 3e-15
  })

  // The sweep has to lead to the other end.
  angle = arc.start_angle + arc.sweep
  expect (arc.end.x - F64(circle.x) - F64(circle.radius) * angle.cos()).abs()
    <= 5e-16 * arc.end.x.abs() + 2e-14 * F64(circle.radius)
  expect (arc.end.y - F64(circle.y) - F64(circle.radius) * angle.sin()).abs()
    <= 5e-16 * arc.end.y.abs() + 2e-14 * F64(circle.radius)
}

fn expect_true_arcs(all: [Circle]) {
  coverage = disks.cover(labeled(all))
  pieces = fine_model.pieces(all)
  for depth in 1..=all.size {
    loops = coverage.outline(depth)
    for ring in loops {
      for at, arc in ring.arcs { expect_true_ends(arc, ring.arcs[(at + 1) % ring.arcs.size]) }
    }

    // Each rim has as much of itself in the outline as the model says.
    for circle in all {
      arcs = loops.flat_map(ring => ring.arcs.filter(arc => rim(arc.disk) == circle))
      wanted = pieces.filter(piece => all[piece.disk] == circle and piece.under.size == depth - 1)
      gap = sum_of(arcs, arc => arc.sweep) - sum_of(wanted, piece => fine.to_float(piece.sweep))
      expect gap.abs() < 1e-13
    }
  }
}

test "arcs start and end where their rims really cross" (seed: u64) {
  expect_true_arcs(awkward(seed))
}

test "that holds for a thin frame" { expect_true_arcs(frame(each(10, 31), 5, 1)) }

test "an arc that's nearly a whole circle isn't rounded past one" {
  radius = 1 << 54
  expect_true_arcs(circles([(0, 0, radius), (radius + each(-5..5), each(-12, -9, 11), 5)]))
}

test "small disks far from the origin have exact corners, as on a map" {
  x = each(0, (1 << 24) + 1, -20_037_508_343, (1 << 52) + 1)
  y = each(0, (1 << 24) + 1, -20_037_508_343, (1 << 52) + 1)
  lens = disks.cover(labeled(circles([(x, y, 5), (x + 6, y, 5)]))).outline(2)[0]
  expect lens.arcs.map(arc => arc.start).sorted_by(point => point.y)
    == [Point { x: F64(x + 3), y: F64(y - 4) }, Point { x: F64(x + 3), y: F64(y + 4) }]
}
