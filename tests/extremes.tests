// Disks that are too large or too close for the model, checked by what has to add up.

import disks
import math { pi, sum_of }
import ../geometry/circle { Circle }
import ../geometry/samples { near_misses }
import ./helpers { is_close, labeled }

fn expect_balance(all: [Circle]) {
  coverage = disks.cover(labeled(all))
  depths = List.filled_by(all.size, at => at + 1)

  // Each place in a disk has one depth, so the disk's losses add up to its own area.
  for disk, circle in all {
    losses = depths.map(depth => coverage.loss("{disk}", depth) else panic("every disk has a loss"))
    expect losses.all(loss => loss >= 0.0)
    expect is_close(math.sum(losses), area_of(circle), 1e-9)
  }

  // A place that k disks cover is counted at k depths.
  expect is_close(sum_of(depths, depth => coverage.area(depth)), sum_of(all, area_of), 1e-9)
  for depth in 1..=coverage.max_depth() {
    loops = coverage.outline(depth)
    expect loops.all(ring => ring.area > 0.0)
    expect is_close(
      sum_of(loops, ring => if ring.is_hole { -ring.area } else { ring.area }),
      coverage.area(depth),
      1e-9,
    )
  }
}

fn area_of(circle: Circle) -> F64 { pi * F64(circle.radius) * F64(circle.radius) }

test "any disks at all balance" (all: List<Circle>) { expect_balance(all) }

test "disks of all sizes that nearly share a point balance" (seed: u64) {
  expect_balance(near_misses(seed))
}

test "disks at the limits of an Int balance" {
  ends = [Int.min_value(), 0, Int.max_value()]
  var all = List<Circle>()
  for x in ends {
    for y in ends {
      for radius in [1, Int.max_value()] { all.push(Circle { x, y, radius }) }
    }
  }

  expect_balance(all)
}
