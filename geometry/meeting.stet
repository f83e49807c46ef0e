// The points where two circles meet, in floats for speed and exactly for close calls.

part proofs/meeting

import big { Integer }
import math { tau }
import vectors { Vec2 }
import ./circle { Circle, is_modest, square, true_relation }
import ./side { Step }
import ./surd { Surd, sign_of, signed_square }

pub type Vector = Vec2<F64>

// Angles that differ by more than this are in the order that their floats say, and closer calls are
// settled exactly. A computed angle is off by less than 3e-15, and this has to be well over twice
// that, or crossings get out of order and loops don't close. Raising it only costs time.
pub const angle_doubt = 1e-13

// What a walk counterclockwise around a circle does to the other disk. `side` says whether the
// point is to the left (1) or right (-1) of the line from the circle's center to the other's.
pub table Contact | side: Int {
  enters          | -1
  touches         | 0
  leaves          | 1
}

// Returns what the other circle does at the same point.
pub table mirrored(contact: Contact) -> Contact {
  :enters  => :leaves
  :touches => :touches
  :leaves  => :enters
}

// A point of `circle` where it meets `other`. The two have to cross or be tangent, as `contact`
// says.
//
// Let d be the vector between the centers, and r and s the radii. Seen from the circle's center,
// the point is at (along * d + side * sqrt(across_squared) * perpendicular(d)) / (2 * |d|²), where
// along = |d|² + r² - s², and across_squared = ((r + s)² - |d|²) * (|d|² - (r - s)²).
pub data Meeting { circle: Circle, other: Circle, contact: Contact }

// The point (x / denominator, y / denominator). The denominator is positive.
pub data ExactPoint { x: Surd, y: Surd, denominator: Integer }

// Says whether the point is exactly `radius` from (x, y).
pub spec fn ExactPoint.is_on(self, x: Int, y: Int, radius: Int) -> Bool {
  scale = @denominator.value()
  scale > 0
    and @x.radicand.value() == @y.radicand.value()
    and has_length(
      @x.whole.value() - x * scale,
      @x.coefficient.value(),
      @y.whole.value() - y * scale,
      @y.coefficient.value(),
      @x.radicand.value(),
      radius * scale,
    )
}

// Says whether (a + b * sqrt(n), c + d * sqrt(n)) has this length. Its square has a whole term and
// a root term, which has to vanish.
pub spec fn has_length(a: Int, b: Int, c: Int, d: Int, n: Int, length: Int) -> Bool {
  opaque
  a * a + c * c + (b * b + d * d) * n == length * length and a * b + c * d == 0
}

// Says whether the point is left (1) or right (-1) of the line from the origin to (x, y), or on it.
// That's the sign of a cross product, whose whole term has to vanish.
spec fn ExactPoint.is_beside(self, x: Int, y: Int, side: Int) -> Bool {
  x * @y.whole.value() == y * @x.whole.value()
    and sign_of(x * @y.coefficient.value() - y * @x.coefficient.value()) == side
    and (side == 0 or @x.radicand.value() > 0)
}

spec fn Meeting.is_real(self) -> Bool {
  lie = true_relation(@circle, @other)
  if @contact == :touches { lie is :tangent_outside | :tangent_inside } else { lie == :crossing }
}

// Returns the point as seen from the circle's center.
pub fn Meeting.exact_offset(self) -> ExactPoint {
  spec x = @other.x - @circle.x
  spec y = @other.y - @circle.y

  claim if @is_real() { result.is_on(0, 0, @circle.radius) }
  claim if @is_real() { result.is_on(x, y, @other.radius) }
  claim if @is_real() { result.is_beside(x, y, @contact.side) }

  dx = Integer.from_i128(@dx())
  dy = Integer.from_i128(@dy())
  distance_squared = dx.mul(dx).add(dy.mul(dy))
  along = distance_squared.add(square(@circle.radius)).sub(square(@other.radius))
  across_squared = distance_squared.mul(square(2 * i128(@circle.radius))).sub(along.mul(along))
  if across_squared.negative { panic("only circles that meet make a Meeting") }
  radicand = across_squared.magnitude
  point = ExactPoint {
    x: Surd { whole: along.mul(dx), coefficient: dy.mul_int(-@contact.side), radicand },
    y: Surd { whole: along.mul(dy), coefficient: dx.mul_int(@contact.side), radicand },
    denominator: distance_squared.mul_int(2),
  }

  proof formula_is_right(self, point)
  point
}

// Returns the point as seen from the circle's center, to within 1e-15 of the radius. Every
// subtraction that could cancel is done on integers.
pub fn Meeting.offset(self) -> Vector {
  (along, across_squared) = if is_modest(@circle, @other) {
    @modest_terms()
  } else {
    @large_terms()
  }

  d = Vector { x: F64(@dx()), y: F64(@dy()) }
  across = F64(@contact.side) * across_squared.sqrt()
  (d * along + d.perpendicular() * across) / (2.0 * d.length_squared())
}

fn Meeting.modest_terms(self) -> (F64, F64) {
  distance_squared = @dx() * @dx() + @dy() * @dy()
  sum = i128(@circle.radius) + @other.radius
  difference = i128(@circle.radius) - @other.radius
  (
    F64(distance_squared + sum * difference),
    F64(sum * sum - distance_squared) * F64(distance_squared - difference * difference),
  )
}

fn Meeting.large_terms(self) -> (F64, F64) {
  distance_squared = square(@dx()).add(square(@dy()))
  along = distance_squared.add(square(@circle.radius)).sub(square(@other.radius))
  (to_float(along), to_float(@exact_offset().x.radicand.to_integer()))
}

pub fn to_float(n: Integer) -> F64 {
  n.to_float() else panic("a product of four Ints fits in an F64")
}

fn Meeting.dx(self) -> i128 { i128(@other.x) - @circle.x }

fn Meeting.dy(self) -> i128 { i128(@other.y) - @circle.y }

pub fn Meeting.angle(self) -> F64 { angle_of(@offset(), () => @exact_offset()) }

// Returns a point's angle on its circle, from 0 to tau. Rounding never takes it to the wrong end.
pub fn angle_of(offset: Vector, exact_offset: fn() -> ExactPoint) -> F64 {
  angle = offset.y.atan2(offset.x)
  is_below = if angle.abs() > angle_doubt { angle < 0.0 } else { exact_offset().y.sign() < 0 }
  if is_below { tau - angle.abs() } else { angle.abs() }
}

// Compares two points of one circle by their angles, from 0 up to tau, and returns -1, 0 or 1.
pub fn ExactPoint.compare_angle(self, other: ExactPoint) -> Int {
  spec x_sign = @x.scaled_order(other.denominator.value(), other.x, @denominator.value())

  claim result
    == if @is_upper() == other.is_upper() {
      if @is_upper() { -x_sign } else { x_sign }
    } else if @is_upper() {
      -1
    } else {
      1
    }

  half = @half()
  other_half = other.half()
  if half != other_half { return half - other_half }
  x_order = @x.times(other.denominator).compare(other.x.times(@denominator))
  if half == 0 { -x_order } else { x_order }
}

// Within a half of the circle, two points at different angles have a fraction between their x's. So
// this settles their order, as `fractions_agree` does for surds.
pub proof fn angles_agree(a: ExactPoint, b: ExactPoint, numerator: Int, denominator: Int) {
  require a.denominator.value() > 0, b.denominator.value() > 0, denominator > 0

  spec a_side = a.x.against(numerator * a.denominator.value(), denominator)
  spec b_side = b.x.against(numerator * b.denominator.value(), denominator)

  claim if a.is_upper() != b.is_upper() {
    a.compare_angle(b) == if a.is_upper() { -1 } else { 1 }
  }

  claim if a.is_upper() == b.is_upper() and a_side * b_side <= 0 {
    a.compare_angle(b) == sign_of(if a.is_upper() { b_side - a_side } else { a_side - b_side })
  }

  surd.scaled_fractions_agree(
    a.x,
    b.denominator.value(),
    b.x,
    a.denominator.value(),
    numerator,
    denominator,
  )
}

// Points in the same half whose x's have equal terms are the same point. With `angles_agree`, that
// covers every pair.
pub proof fn one_point_has_one_angle(a: ExactPoint, b: ExactPoint) {
  spec a_scale = a.denominator.value()
  spec b_scale = b.denominator.value()

  require a.is_upper() == b.is_upper(), a.x.whole.value() * b_scale == b.x.whole.value() * a_scale
  require a.x.root_signed_square() * signed_square(b_scale)
    == b.x.root_signed_square() * signed_square(a_scale)

  claim a.compare_angle(b) == 0
}

// Says whether the point's angle is at least 0 and less than pi.
spec fn ExactPoint.is_upper(self) -> Bool {
  @y.against(0, 1) > 0 or (@y.against(0, 1) == 0 and @x.against(0, 1) > 0)
}

// Returns 0 for an angle below pi, where x falls as the angle grows, and 1 for the rest.
fn ExactPoint.half(self) -> Int {
  claim result == if @is_upper() { 0 } else { 1 }

  y_sign = @y.sign()
  if y_sign > 0 or (y_sign == 0 and @x.sign() > 0) { 0 } else { 1 }
}

pub fn ExactPoint.moved(self, step: Step) -> ExactPoint {
  ExactPoint {
    x: @x.plus(Integer.from_i128(step.x).mul(@denominator)),
    y: @y.plus(Integer.from_i128(step.y).mul(@denominator)),
    denominator: @denominator,
  }
}

// Returns 1 if the point is left of a step from the origin, -1 if it's right of it, and 0 if it's
// in line with it.
pub fn ExactPoint.side_of(self, step: Step) -> Int {
  @y.times(Integer.from_i128(step.x)).compare(@x.times(Integer.from_i128(step.y)))
}

// Returns both coordinates times 2^bits, each to within 2. That's because a vertex's coordinates
// share their radicand, and neither coefficient is larger than the denominator.
pub fn ExactPoint.scaled(self, bits: Size) -> (Integer, Integer) {
  root = @x.radicand.shl(2 * bits).sqrt().to_integer()
  (@scaled_part(@x, root, bits), @scaled_part(@y, root, bits))
}

fn ExactPoint.scaled_part(self, part: Surd, root: Integer, bits: Size) -> Integer {
  numerator = part.whole.shl(bits).add(part.coefficient.mul(root))
  (numerator.div_rem_floor(@denominator) else panic("a denominator is positive")).quotient
}
