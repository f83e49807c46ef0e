import random

fn at(x: Int, y: Int, radius: Radius) -> Circle { Circle { x, y, radius } }

test relation {
  at(0, 0, 2), at(3, 4, 2) => :apart
  at(0, 0, 2), at(3, 4, 3) => :tangent_outside
  at(0, 0, 2), at(3, 4, 4) => :crossing
  at(0, 0, 2), at(3, 4, 7) => :tangent_inside
  at(0, 0, 2), at(3, 4, 8) => :nested
  at(3, 4, 2), at(3, 4, 8) => :nested
  at(3, 4, 2), at(3, 4, 2) => :identical
}

test "a difference of one is seen at any size" {
  unit = each(1, 1_000_000_007, 1 << 58, 1 << 60)
  a = at(0, 0, 2 * unit)
  expect relation(a, at(3 * unit, 4 * unit, 3 * unit - 1)) == :apart
  expect relation(a, at(3 * unit, 4 * unit, 3 * unit)) == :tangent_outside
  expect relation(a, at(3 * unit, 4 * unit, 3 * unit + 1)) == :crossing
  expect relation(a, at(3 * unit, 4 * unit, 7 * unit - 1)) == :crossing
  expect relation(a, at(3 * unit, 4 * unit, 7 * unit)) == :tangent_inside
  expect relation(a, at(3 * unit, 4 * unit, 7 * unit + 1)) == :nested
}

test "the largest circles are told apart at the ends of the number line" {
  most = Int.max_value()
  expect relation(at(-most, 0, most), at(most, 0, most)) == :tangent_outside
  expect relation(at(-most, 0, most), at(most, 1, most)) == :apart
}

test "a disk misses or surrounds a rectangle just if it does so to each point" (seed: u64) {
  var rng = random.new(seed)
  (x, y, width, height) = (rng.below(12) - 7, rng.below(12) - 7, rng.below(4), rng.below(4))
  (center, radius, unit) = (rng.below(15) - 7, rng.below(8), each(1, 1 << 60))
  var rooms = List<Int>()
  for dx in x - center..=x - center + width {
    for dy in y..=y + height { rooms.push(radius * radius - dx * dx - dy * dy) }
  }

  disk = Circle { x: center * unit, y: 0, radius: radius * unit }
  bounds = Bounds {
    low: Corner { x: x * unit, y: y * unit },
    high: Corner { x: (x + width) * unit, y: (y + height) * unit },
  }

  expect disk.misses(bounds) == rooms.all(room => room < 0)
  expect disk.surrounds(bounds) == rooms.all(room => room > 0)
}
