// The algebra behind `Meeting.exact_offset`.

part of meeting

proof fn formula_is_right(meeting: Meeting, point: ExactPoint) {
  spec x = meeting.other.x - meeting.circle.x
  spec y = meeting.other.y - meeting.circle.y
  spec r = meeting.circle.radius
  spec s = meeting.other.radius
  spec side = meeting.contact.side
  spec d = x * x + y * y
  spec along = d + r * r - s * s
  spec n = point.x.radicand.value()

  require n == d * (2 * r * (2 * r)) - along * along, point.y.radicand.value() == n
  require point.x.whole.value() == along * x, point.x.coefficient.value() == y * -side
  require point.y.whole.value() == along * y, point.y.coefficient.value() == x * side
  require point.denominator.value() == d * 2

  claim if meeting.is_real() { point.is_on(0, 0, r) }
  claim if meeting.is_real() { point.is_on(x, y, s) }
  claim if meeting.is_real() { point.is_beside(x, y, side) }

  if meeting.is_real() {
    herons_formula(d, r, s)
    prove d > 0 and (side == 0) == (n == 0)
    right_triangle(point, x, y, side, along, 0, 0, r)
    right_triangle(point, x, y, side, along - d * 2, x, y, s)
  }
}

// The radicand is 0 for tangent circles, and positive for ones that cross.
proof fn herons_formula(d: Int, r: Int, s: Int) {
  spec n = d * (2 * r * (2 * r)) - (d + r * r - s * s) * (d + r * r - s * s)

  claim sign_of(n) == sign_of((r + s) * (r + s) - d) * sign_of(d - (r - s) * (r - s))

  // It factors into the two differences that `relation` looks at.
  prove n == ((r + s) * (r + s) - d) * (d - (r - s) * (r - s))
  surd.sign_of_product((r + s) * (r + s) - d, d - (r - s) * (r - s))
}

// Seen from a center, the point is `along` in the direction (x, y) and sqrt(n) across it.
proof fn right_triangle(
  point: ExactPoint,
  x: Int,
  y: Int,
  side: Int,
  along: Int,
  center_x: Int,
  center_y: Int,
  r: Int,
) {
  spec scale = point.denominator.value()
  spec n = point.x.radicand.value()

  require scale == (x * x + y * y) * 2, scale > 0, point.y.radicand.value() == n
  require point.x.whole.value() - center_x * scale == along * x,
    point.x.coefficient.value() == y * -side
  require point.y.whole.value() - center_y * scale == along * y,
    point.y.coefficient.value() == x * side
  require along * along + n == 4 * (x * x + y * y) * r * r
  require side == 1 or side == -1 or (side == 0 and n == 0)

  claim point.is_on(center_x, center_y, r)

  prove has_length(along * x, y * -side, along * y, x * side, n, r * scale)
}
