// The algebra behind `Chord.reach` and `Chord.exact_offset`.

part of chord

// The point (x, y) / whole is on a line that heads along (dx, dy).
proof fn no_nearer_than_the_line(dx: Int, dy: Int, x: Int, y: Int, aside: Int, whole: Int, r: Int) {
  spec length = dx * dx + dy * dy
  spec room = r * r * length - aside * aside
  spec excess = x * x + y * y - r * r * whole * whole

  require whole > 0, dx != 0 or dy != 0, dx * y - dy * x == aside * whole

  claim sign_of(room) >= -sign_of(excess)

  // This is Lagrange's identity.
  prove excess * length + room * (whole * whole) == (dx * x + dy * y) * (dx * x + dy * y)
  one_makes_up_for_the_other(excess, length, room, whole * whole, dx * x + dy * y)
}

proof fn one_makes_up_for_the_other(a: Int, a_weight: Int, b: Int, b_weight: Int, root: Int) {
  require a_weight > 0, b_weight > 0, a * a_weight + b * b_weight == root * root

  claim sign_of(b) >= -sign_of(a)
}

// Seen from the center, the point is `aside` across the direction (dx, dy), and sqrt(room) along
// it.
proof fn right_triangle(point: ExactPoint, dx: Int, dy: Int, aside: Int, side: Int, r: Int) {
  spec scale = point.denominator.value()
  spec room = point.x.radicand.value()

  require scale == dx * dx + dy * dy, dx != 0 or dy != 0, point.y.radicand.value() == room
  require point.x.whole.value() == -(aside * dy), point.x.coefficient.value() == dx * -side
  require point.y.whole.value() == aside * dx, point.y.coefficient.value() == dy * -side
  require room == r * r * (dx * dx + dy * dy) - aside * aside
  require side == 1 or side == -1 or (side == 0 and room == 0)

  claim point.is_on(0, 0, r)

  prove has_length(-(aside * dy), dx * -side, aside * dx, dy * -side, room, r * scale)
}
