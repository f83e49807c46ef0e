fn at(x: Int, y: Int, radius: Radius) -> Circle { Circle { x, y, radius } }

test relation {
  at(0, 0, 2), at(3, 4, 2) => :apart
  at(0, 0, 2), at(3, 4, 3) => :tangent_outside
  at(0, 0, 2), at(3, 4, 4) => :crossing
  at(0, 0, 2), at(3, 4, 7) => :tangent_inside
  at(0, 0, 2), at(3, 4, 8) => :nested
  at(3, 4, 2), at(3, 4, 8) => :nested
  at(3, 4, 2), at(3, 4, 2) => :identical
}

test "a difference of one is seen at any size" {
  unit = each(1, 1_000_000_007, 1 << 58, 1 << 60)
  a = at(0, 0, 2 * unit)
  expect relation(a, at(3 * unit, 4 * unit, 3 * unit - 1)) == :apart
  expect relation(a, at(3 * unit, 4 * unit, 3 * unit)) == :tangent_outside
  expect relation(a, at(3 * unit, 4 * unit, 3 * unit + 1)) == :crossing
  expect relation(a, at(3 * unit, 4 * unit, 7 * unit - 1)) == :crossing
  expect relation(a, at(3 * unit, 4 * unit, 7 * unit)) == :tangent_inside
  expect relation(a, at(3 * unit, 4 * unit, 7 * unit + 1)) == :nested
}

test "the largest circles are told apart at the ends of the number line" {
  most = Int.max_value()
  expect relation(at(-most, 0, most), at(most, 0, most)) == :tangent_outside
  expect relation(at(-most, 0, most), at(most, 1, most)) == :apart
}
