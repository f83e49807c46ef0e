import disks { Disk, DuplicateLabel }
import math { pi }
import ../geometry/circle { Circle }
import ../geometry/samples { crowd, rosette }
import ./helpers { cover, is_close, labeled }
import ./model

test "nothing is covered by no disks, or by disks with no radius" {
  for coverage in [cover([]), cover([(1, 1, 0), (1, 1, 0)])] {
    expect coverage.max_depth() == 0 and coverage.area() == 0.0
  }
}

test "two disks share a lens" {
  coverage = cover([(0, 0, 1), (1, 0, 1)])
  lens = 2.0 * pi / 3.0 - F64(3).sqrt() / 2.0
  expect is_close(coverage.area(), 2.0 * pi - lens) and is_close(coverage.area(2), lens)
  expect coverage.area(3) == 0.0 and coverage.area(Int.max_value()) == 0.0
}

test "tangent disks share nothing" {
  coverage = cover([(0, 0, 2), (3, 4, 3)])
  expect coverage.max_depth() == 1 and is_close(coverage.area(), 13.0 * pi)
}

test "a disk inside another adds nothing to the union, but counts at depth 2" {
  coverage = cover([(0, 0, 5), (each(0, 1, 3), 0, 2)])
  expect is_close(coverage.area(), 25.0 * pi) and is_close(coverage.area(2), 4.0 * pi)
}

test "identical disks each add a depth" {
  coverage = cover([(7, 7, 3), (7, 7, 3), (7, 7, 3)])
  expect coverage.max_depth() == 3 and is_close(coverage.area(), 9.0 * pi)
  expect coverage.area(3) == coverage.area(1)
}

test "a label can't be used twice" {
  twins = [Disk { label: "a", x: 0, y: 0, radius: 1 }, Disk { label: "a", x: 5, y: 0, radius: 2 }]
  expect disks.cover(twins) fails DuplicateLabel { label: "a" }
}

test "a refusal names a label that really is used twice" {
  all = ["gate", "oak", "shed", "oak", "pond"].map(label => Disk { label, x: 0, y: 0, radius: 1 })
  expect disks.cover(all) fails DuplicateLabel { label: "oak" }
}

fn expect_true_areas(all: [Circle]) {
  coverage = disks.cover(labeled(all))
  cells = model.cells(all)
  expect coverage.max_depth() == model.max_depth(cells)
  for depth in 1..=all.size + 1 {
    expect (coverage.area(depth) - model.area(cells, depth)).abs() < 1e-9
  }
}

test "areas agree with the model" (seed: u64) { expect_true_areas(crowd(seed)) }

test "areas agree with the model for many circles through one point" {
  expect_true_areas(rosette())
}

test "a thin lens is measured in proportion to its own size" {
  // The disks overlap by 1, so the lens is two parabolic caps, to within a part in `unit`.
  unit = each(1 << 40, 1 << 50, 1 << 60)
  coverage = cover([(0, 0, 2 * unit), (3 * unit, 4 * unit, 3 * unit + 1)])
  expect is_close(coverage.area(2), 4.0 / 3.0 * (2.4 * F64(unit)).sqrt(), 1e-9)
}

test "a small triangle between huge disks is measured as well as any" {
  // Near the origin, these are the half planes x >= 0, y >= 0 and 3x + 4y <= 60.
  unit = each(1 << 45, 1 << 60)
  coverage = cover([(unit, 0, unit), (0, unit, unit), (-3 * unit, -4 * unit, 5 * unit + 12)])
  expect is_close(coverage.area(3), 150.0, 1e-9)
}

test "a huge disk cuts a small one in half" {
  most = Int.max_value()
  expect is_close(cover([(most, 0, most), (0, 0, 1)]).area(2), pi / 2.0)
}

test "area doesn't grow with depth, even where the disks differ by less than rounding" (seed: u64) {
  all = crowd(seed).map(circle => Circle { ..circle, radius: circle.radius + (1 << 60) })
  coverage = disks.cover(labeled(all))
  expect coverage.max_depth() == all.size
  for depth in 1..=all.size {
    expect coverage.area(depth) >= coverage.area(depth + 1)
    expect is_close(coverage.area(depth), pi * F64(1 << 60) * F64(1 << 60))
  }
}
