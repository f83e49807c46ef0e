// Circles for the tests to share.

import random
import ./circle { Circle }

pub fn circles(triples: [(Int, Int, Int)]) -> List<Circle> {
  triples.map(((x, y, radius)) => Circle { x, y, radius })
}

// Returns a few circles on a small board, where tangents, copies and shared points are common.
pub fn crowd(seed: u64) -> List<Circle> {
  var rng = random.new(seed)
  width = 2 + rng.below(9)
  largest = 1 + rng.below(6)
  List.filled_by(1 + rng.below(14), _ => {
    Circle { x: rng.below(width) - 3, y: rng.below(width) - 3, radius: 1 + rng.below(largest) }
  })
}

// Returns circles that all pass through the origin, and are tangent there in groups.
pub fn rosette() -> List<Circle> {
  var all = List<Circle>()
  for x in -10..=10 {
    for y in -10..=10 {
      for radius in [1, 5, 10] {
        if x * x + y * y == radius * radius { all.push(Circle { x, y, radius }) }
      }
    }
  }

  all
}

// Returns circles of very different sizes that all pass near one spot, where floats do worst.
pub fn near_misses(seed: u64) -> List<Circle> {
  var rng = random.new(seed)
  top = rng.below(56)
  spread = 1 << rng.below(top / 2 + 2)
  List.filled_by(2 + rng.below(6), _ => {
    (m, n) = (rng.below(9) - 4, 1 + rng.below(4))
    unit = if rng.below(2) == 0 { 1 << top } else { 1 + rng.below(1 << rng.below(top + 1)) }
    flip = 2 * rng.below(2) - 1
    Circle {
      x: flip * (m * m - n * n) * unit + rng.below(spread),
      y: flip * 2 * m * n * unit + rng.below(spread),
      radius: (m * m + n * n) * unit + rng.below(spread),
    }
  })
}

// Returns eight disks that overlap in four thin lenses, which cross like a #. The lenses are
// 2 * sqrt(2 * reach + 1) long, about 2 * gap apart, and thinner by four for each step of `shift`.
pub fn frame(shift: Int, reach: Int, gap: Int) -> List<Circle> {
  aside = 1 << shift
  away = aside * aside / 2 + reach
  var all = List<Circle>()
  for side in [-1, 1] {
    for at in [-gap, gap] {
      all.push(Circle { x: at + side * away, y: side * aside, radius: away + 1 })
      all.push(Circle { x: side * aside, y: at + side * away, radius: away + 1 })
    }
  }

  all
}
