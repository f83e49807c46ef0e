// Circles and polygons for the tests to share.

import math { tau }
import random
import ./circle { Circle }
import ./side { Corner }

pub fn circles(triples: [(Int, Int, Int)]) -> List<Circle> {
  triples.map(((x, y, radius)) => Circle { x, y, radius })
}

// Returns a few circles on a small board, where tangents, copies and shared points are common.
pub fn crowd(seed: u64) -> List<Circle> {
  var rng = random.new(seed)
  width = 2 + rng.below(9)
  largest = 1 + rng.below(6)
  List.filled_by(1 + rng.below(14), _ => {
    Circle { x: rng.below(width) - 3, y: rng.below(width) - 3, radius: 1 + rng.below(largest) }
  })
}

// Returns circles that all pass through the origin, and are tangent there in groups.
pub fn rosette() -> List<Circle> {
  var all = List<Circle>()
  for x in -10..=10 {
    for y in -10..=10 {
      for radius in [1, 5, 10] {
        if x * x + y * y == radius * radius { all.push(Circle { x, y, radius }) }
      }
    }
  }

  all
}

// Returns circles of very different sizes that all pass near one spot, where floats do worst.
pub fn near_misses(seed: u64) -> List<Circle> {
  var rng = random.new(seed)
  top = rng.below(56)
  spread = 1 << rng.below(top / 2 + 2)
  List.filled_by(2 + rng.below(6), _ => {
    (m, n) = (rng.below(9) - 4, 1 + rng.below(4))
    unit = if rng.below(2) == 0 { 1 << top } else { 1 + rng.below(1 << rng.below(top + 1)) }
    flip = 2 * rng.below(2) - 1
    Circle {
      x: flip * (m * m - n * n) * unit + rng.below(spread),
      y: flip * 2 * m * n * unit + rng.below(spread),
      radius: (m * m + n * n) * unit + rng.below(spread),
    }
  })
}

// Returns eight disks that overlap in four thin lenses, which cross like a #. The lenses are
// 2 * sqrt(2 * reach + 1) long, about 2 * gap apart, and thinner by four for each step of `shift`.
pub fn frame(shift: Int, reach: Int, gap: Int) -> List<Circle> {
  aside = 1 << shift
  away = aside * aside / 2 + reach
  var all = List<Circle>()
  for side in [-1, 1] {
    for at in [-gap, gap] {
      all.push(Circle { x: at + side * away, y: side * aside, radius: away + 1 })
      all.push(Circle { x: side * aside, y: at + side * away, radius: away + 1 })
    }
  }

  all
}

// Returns circles that pass through the origin, or miss it by 1. Each heads nearly the same way
// there as the others, or nearly the opposite way, or at nearly a right angle.
pub fn fan(seed: u64) -> List<Circle> {
  var rng = random.new(seed)
  size = 1 << rng.below(29)
  (m, n) = (size + rng.below(size), if rng.below(2) == 0 { 0 } else { rng.below(size) })
  List.filled_by(2 + rng.below(6), _ => {
    (p, q) = (m + rng.below(3), n + rng.below(3))
    unit = 1 + rng.below(3)
    var x = (p * p - q * q) * unit, y = 2 * p * q * unit
    for _ in 0..[0, 0, 0, 2, 2, 1][rng.below(6)] { (x, y) = (-y, x) }
    Circle { x, y, radius: (p * p + q * q) * unit + [0, 0, 0, 0, 1, -1][rng.below(6)] }
  })
}

// Returns a large circle with specks along its rim, at gaps of every size. Its edges end on the
// specks, so floats place their ends very well, and there's no slack to hide their other errors.
pub fn studded(seed: u64) -> List<Circle> {
  var rng = random.new(seed)
  radius = (1 << 40) + rng.below(1 << 40)
  var all = circles([(0, 0, radius)]), angle = tau * rng.float()
  for _ in 0..4 {
    angle += (1.0 + rng.float()) / F64(1 << rng.below(10))
    x = (F64(radius) * angle.cos()).to_int() else panic("it's finite")
    y = (F64(radius) * angle.sin()).to_int() else panic("it's finite")
    all.push(Circle { x, y, radius: 3 })
  }

  all
}

// Returns circles whose numbers have any count of digits.
fn giants(seed: u64) -> List<Circle> {
  var rng = random.new(seed)
  most = Int.max_value() >> if rng.below(2) == 0 { 0 } else { rng.below(60) }
  List.filled_by(2 + rng.below(5), _ => Circle {
    x: rng.below(most) - rng.below(most),
    y: rng.below(most) - rng.below(most),
    radius: 1 + rng.below(most),
  })
}

// Returns near copies of one circle.
fn shivers(seed: u64) -> List<Circle> {
  var rng = random.new(seed)
  radius = 1 + rng.below(1 << rng.below(63))
  List.filled_by(2 + rng.below(5), _ => {
    Circle { x: rng.below(5), y: rng.below(5), radius: radius + rng.below(4) }
  })
}

// Returns a few circles of one of the kinds that floats do badly on, often far from the origin.
pub fn awkward(seed: u64) -> List<Circle> {
  var rng = random.new(seed ^ 1)
  all = match rng.below(5) {
    0 => return giants(seed)
    1 => near_misses(seed)
    2 => fan(seed)
    3 => shivers(seed)
    else => copy crowd(seed).first_items(6)
  }

  far = 1 << rng.below(61)
  (x, y) = (rng.below(far) - rng.below(far), rng.below(far) - rng.below(far))
  all.map(circle => Circle { ..circle, x: circle.x + x, y: circle.y + y })
}

pub fn corners(pairs: [(Int, Int)]) -> List<Corner> { pairs.map(((x, y)) => Corner { x, y }) }
