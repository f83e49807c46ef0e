// The points where two circles meet, in floats for speed and exactly for close calls.

import big { Integer }
import math { tau }
import vectors { Vec2 }
import ./circle { Circle, is_modest, square }
import ./surd { Surd }

pub type Vector = Vec2<F64>

// Angles that differ by more than this are in the order that their floats say, and closer calls are
// settled exactly. A computed angle is off by less than 3e-15, and this has to be well over twice
// that, or crossings get out of order and loops don't close. Raising it only costs time.
pub const angle_doubt = 1e-13

// What a walk counterclockwise around a circle does to the other disk. `side` says whether the
// point is to the left (1) or right (-1) of the line from the circle's center to the other's.
pub table Contact | side: Int {
  enters          | -1
  touches         | 0
  leaves          | 1
}

// Returns what the other circle does at the same point.
pub table mirrored(contact: Contact) -> Contact {
  :enters  => :leaves
  :touches => :touches
  :leaves  => :enters
}

// A point of `circle` where it meets `other`. The two have to cross or be tangent, as `contact`
// says.
//
// Let d be the vector between the centers, and r and s the radii. Seen from the circle's center,
// the point is at (along * d + side * sqrt(across_squared) * perpendicular(d)) / (2 * |d|²), where
// along = |d|² + r² - s², and across_squared = ((r + s)² - |d|²) * (|d|² - (r - s)²).
pub data Meeting { circle: Circle, other: Circle, contact: Contact }

// The point (x / denominator, y / denominator). The denominator is positive.
pub data ExactPoint { x: Surd, y: Surd, denominator: Integer }

// Returns the point as seen from the circle's center.
pub fn Meeting.exact_offset(self) -> ExactPoint {
  dx = Integer.from_i128(@dx())
  dy = Integer.from_i128(@dy())
  distance_squared = dx.mul(dx).add(dy.mul(dy))
  along = distance_squared.add(square(@circle.radius)).sub(square(@other.radius))
  across_squared = distance_squared.mul(square(2 * i128(@circle.radius))).sub(along.mul(along))
  if across_squared.negative { panic("only circles that meet make a Meeting") }
  radicand = across_squared.magnitude
  ExactPoint {
    x: Surd { whole: along.mul(dx), coefficient: dy.mul_int(-@contact.side), radicand },
    y: Surd { whole: along.mul(dy), coefficient: dx.mul_int(@contact.side), radicand },
    denominator: distance_squared.mul_int(2),
  }
}

// Returns the point as seen from the circle's center, to within 1e-15 of the radius. Every
// subtraction that could cancel is done on integers.
pub fn Meeting.offset(self) -> Vector {
  (along, across_squared) = if is_modest(@circle, @other) {
    @modest_terms()
  } else {
    @large_terms()
  }

  d = Vector { x: F64(@dx()), y: F64(@dy()) }
  across = F64(@contact.side) * across_squared.sqrt()
  (d * along + d.perpendicular() * across) / (2.0 * d.length_squared())
}

fn Meeting.modest_terms(self) -> (F64, F64) {
  distance_squared = @dx() * @dx() + @dy() * @dy()
  sum = i128(@circle.radius) + @other.radius
  difference = i128(@circle.radius) - @other.radius
  (
    F64(distance_squared + sum * difference),
    F64(sum * sum - distance_squared) * F64(distance_squared - difference * difference),
  )
}

fn Meeting.large_terms(self) -> (F64, F64) {
  distance_squared = square(@dx()).add(square(@dy()))
  along = distance_squared.add(square(@circle.radius)).sub(square(@other.radius))
  (to_float(along), to_float(@exact_offset().x.radicand.to_integer()))
}

fn to_float(n: Integer) -> F64 {
  n.to_float() else panic("a product of four Ints fits in an F64")
}

fn Meeting.dx(self) -> i128 { i128(@other.x) - @circle.x }

fn Meeting.dy(self) -> i128 { i128(@other.y) - @circle.y }

// Returns the point's angle on the circle, from 0 to tau. Rounding never takes it to the wrong end.
pub fn Meeting.angle(self) -> F64 {
  offset = @offset()
  angle = offset.y.atan2(offset.x)
  is_below = if angle.abs() > angle_doubt { angle < 0.0 } else { @exact_offset().y.sign() < 0 }
  if is_below { tau - angle.abs() } else { angle.abs() }
}

// Compares two points of one circle by their angles, from 0 up to tau, and returns -1, 0 or 1.
pub fn ExactPoint.compare_angle(self, other: ExactPoint) -> Int {
  half = @half()
  other_half = other.half()
  if half != other_half { return half - other_half }
  x_order = @x.times(other.denominator).compare(other.x.times(@denominator))
  if half == 0 { -x_order } else { x_order }
}

// Returns 0 for an angle below pi, where x falls as the angle grows, and 1 for the rest.
fn ExactPoint.half(self) -> Int {
  y_sign = @y.sign()
  if y_sign > 0 or (y_sign == 0 and @x.sign() > 0) { 0 } else { 1 }
}

// Returns 1 if the point is left of the line from a's center to b's, -1 if it's right of it, and 0
// if it's on it.
pub fn Meeting.side_of(self, a: Circle, b: Circle) -> Int {
  point = @exact_offset()
  dx = Integer.from_i128(i128(b.x) - a.x)
  dy = Integer.from_i128(i128(b.y) - a.y)
  x = point.x.plus(Integer.from_i128(i128(@circle.x) - a.x).mul(point.denominator))
  y = point.y.plus(Integer.from_i128(i128(@circle.y) - a.y).mul(point.denominator))
  y.times(dx).compare(x.times(dy))
}
