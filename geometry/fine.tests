// Slow, plain geometry to 640 binary places, for tests of what floats can't judge. It shares no
// code with the package. Each Integer here stands for itself divided by 2^places, unless it's
// called whole.

import big { Integer }
import ./circle { Circle }
import ./side { Side }

pub const places = 640

pub data Point { x: Integer, y: Integer }

pub fn whole(n: i128) -> Integer { Integer.from_i128(n) }

pub fn of(n: i128) -> Integer { whole(n).shl(places) }

pub fn to_float(n: Integer) -> F64 { n.divide_to_float(of(1)) else panic("it fits in an F64") }

// Says whether a number is 0 but for rounding. The smallest speck in any test is about 2^-317.
pub fn is_noise(n: Integer) -> Bool { n.magnitude.bit_length() < places - 450 }

// Returns how far a float is from the truth.
pub fn miss(found: F64, truth: Integer) -> F64 {
  scaled = Integer.from_float(found * F64(2).powi(places)) else panic("it's below 2^384")
  to_float(scaled.sub(truth)).abs()
}

fn quotient(a: Integer, b: Integer) -> Integer {
  (a.div_rem_truncated(b) else panic("nothing is divided by 0")).quotient
}

// Returns a / b, where both are whole or neither is.
pub fn ratio(a: Integer, b: Integer) -> Integer { quotient(a.shl(places), b) }

fn root(n: Integer) -> Integer { n.magnitude.sqrt().to_integer() }

fn squared(n: Integer) -> Integer { n.mul(n) }

// Returns the angle of a point that isn't left of the y axis. It halves the angle a few times, and
// then sums t - t³/3 + t⁵/5 - … for the tangent t.
fn arctangent(point: Point) -> Integer {
  halvings = 8
  var x = point.x
  for _ in 0..halvings { x = x.add(root(squared(x).add(squared(point.y)))) }
  tangent = quotient(point.y.abs().shl(places), x)
  factor = squared(tangent).shr(places)
  var power = tangent, total = whole(0), n = 0
  while not power.is_zero() {
    total = total.add(quotient(power, whole(if n % 2 == 0 { 2 * n + 1 } else { -2 * n - 1 })))
    power = power.mul(factor).shr(places)
    n += 1
  }

  total.shl(halvings).mul_int(point.y.sign())
}

pub const pi = arctangent(Point { x: of(0), y: of(1) }).mul_int(2)
pub const tau = pi.mul_int(2)

// Returns an angle from 0 up to tau.
pub fn Point.angle(self) -> Integer {
  if @x.negative { return pi.sub(arctangent(Point { x: @x.neg(), y: @y })) }
  if @y.negative { tau.add(arctangent(self)) } else { arctangent(self) }
}

// Returns where a counterclockwise walk around a circle enters another and leaves it, as seen from
// its own center. They're the same point if the two are tangent, and none if they don't meet.
pub fn crossings(circle: Circle, other: Circle) -> (Point, Point)? {
  (dx, dy) = (whole(i128(other.x) - circle.x), whole(i128(other.y) - circle.y))
  span = squared(dx).add(squared(dy)).mul_int(2)
  if span.is_zero() { return none }

  // By the law of cosines, and times twice the distance between the centers.
  radius_squared = squared(whole(circle.radius))
  along = span.shr(1).add(radius_squared).sub(squared(whole(other.radius)))
  rest = span.mul(radius_squared).mul_int(2).sub(squared(along))
  if rest.negative { return none }
  across = root(rest.shl(2 * places))
  points = [across.neg(), across].map(aside => Point {
    x: quotient(along.shl(places).mul(dx).sub(aside.mul(dy)), span),
    y: quotient(along.shl(places).mul(dy).add(aside.mul(dx)), span),
  })

  (points[0], points[1])
}

// Returns where a side's line goes into a disk and comes out, as seen from the disk's center.
// They're the same point if the line is tangent, and none if it misses.
pub fn line_crossings(circle: Circle, side: Side) -> (Point, Point)? {
  (x, y) = (whole(i128(side.start.x) - circle.x), whole(i128(side.start.y) - circle.y))
  (dx, dy) = (whole(i128(side.end.x) - side.start.x), whole(i128(side.end.y) - side.start.y))

  // The point (x, y) + t * (dx, dy) is on the circle where a * t² + 2 * b * t + c is 0.
  (a, b) = (squared(dx).add(squared(dy)), x.mul(dx).add(y.mul(dy)))
  c = squared(x).add(squared(y)).sub(squared(whole(circle.radius)))
  discriminant = squared(b).sub(a.mul(c))
  if discriminant.negative { return none }
  spread = root(discriminant.shl(2 * places))
  points = [spread.neg(), spread].map(part => Point {
    x: x.shl(places).add(quotient(part.sub(b.shl(places)).mul(dx), a)),
    y: y.shl(places).add(quotient(part.sub(b.shl(places)).mul(dy), a)),
  })

  (points[0], points[1])
}

// Says whether all of one disk is in another.
pub fn is_within(circle: Circle, other: Circle) -> Bool {
  (dx, dy) = (whole(i128(other.x) - circle.x), whole(i128(other.y) - circle.y))
  room = whole(i128(other.radius) - circle.radius)
  not room.negative and squared(dx).add(squared(dy)).compare(squared(room)) <= 0
}

// Returns the integral of x dy - y dx along an arc, whose ends are seen from the circle's center.
pub fn doubled_area(circle: Circle, start: Point, end: Point, sweep: Integer) -> Integer {
  squared(whole(circle.radius))
    .mul(sweep)
    .add(end.y.sub(start.y).mul_int(circle.x))
    .sub(end.x.sub(start.x).mul_int(circle.y))
}
