// Measures the areas that floats can't, such as a speck between huge disks, to as many places as
// they need. Each Integer here that isn't an input stands for itself divided by 2^bits.

import big { Integer }
import math { pi }
import ./arrangement { Arrangement, Edge }
import ./circle { Circle, square }

// An edge's term is off by less than 2^noise_bits in its last place: its angle by less than 2^18,
// times a squared radius below 2^126.
const noise_bits = 144

// The last of these resolves any area that an F64 can hold.
const precisions = [256, 512, 2048]

// Returns the area that `area.enclosed` measures, as a float that's right to its last place or so.
pub fn enclosed(arrangement: Arrangement, forward: [Int], backward: [Int] = []) -> F64 {
  for bits in precisions {
    var doubled = Integer.from_int(0)
    for edge in forward { doubled = doubled.add(doubled_term(arrangement, edge, bits)) }
    for edge in backward { doubled = doubled.sub(doubled_term(arrangement, edge, bits)) }
    all_noise_bits = noise_bits + (forward.size + backward.size).bit_width()
    if doubled.magnitude.bit_length() > all_noise_bits + 53 {
      return doubled.divide_to_float(one(bits + 1)) else panic("an area fits in an F64")
    }
  }

  panic("the ground inside a boundary has an area")
}

// Returns the integral of x dy - y dx along the edge. By Green's theorem, these add up to twice the
// area.
fn doubled_term(arrangement: Arrangement, index: Int, bits: Size) -> Integer {
  edge = arrangement.edges[index]
  match edge.course {
    :counterclockwise(rim) => arc_term(arrangement, arrangement.rims[rim].circle, edge, bits)
    :clockwise(rim) =>
      arc_term(arrangement, arrangement.rims[rim].circle, edge.reversed(), bits).neg()
    :straight(_) => {
      origin = Circle { x: 0, y: 0, radius: 0 }
      (start_x, start_y) = seen_from(arrangement, origin, edge.from, bits)
      (end_x, end_y) = seen_from(arrangement, origin, edge.to, bits)
      start_x.mul(end_y).sub(start_y.mul(end_x)).shr(bits)
    }
  }
}

fn arc_term(arrangement: Arrangement, circle: Circle, edge: Edge, bits: Size) -> Integer {
  radius_squared = square(circle.radius)
  if edge.from == edge.to { return radius_squared.mul(quarter_turn(bits)).mul_int(4) }

  (start_x, start_y) = seen_from(arrangement, circle, edge.from, bits)
  (end_x, end_y) = seen_from(arrangement, circle, edge.to, bits)
  cosine = divide(start_x.mul(end_x).add(start_y.mul(end_y)).shr(bits), radius_squared)
  sine = divide(start_x.mul(end_y).sub(start_y.mul(end_x)).shr(bits), radius_squared)
  sweep = angle_near(edge.end_angle - edge.start_angle, cosine, sine, bits)
  shift = end_y.sub(start_y).mul_int(circle.x).sub(end_x.sub(start_x).mul_int(circle.y))
  radius_squared.mul(sweep).add(shift)
}

// Returns a vertex's offset from a circle's center.
fn seen_from(
  arrangement: Arrangement,
  circle: Circle,
  vertex: Int,
  bits: Size,
) -> (Integer, Integer) {
  arrangement.exact_offset(vertex, circle).scaled(bits)
}

// Returns the angle that has this cosine and sine, and is near the estimate.
fn angle_near(estimate: F64, cosine: Integer, sine: Integer, bits: Size) -> Integer {
  quarters =
    (estimate / (pi / 2.0)).round().to_int(0, 4) else panic("an edge goes around once at most")
  var x = cosine, y = sine
  for _ in 0..quarters { (x, y) = (y, x.neg()) }
  rest = small_angle(x.mul(y).shr(bits), y.mul(y).shr(bits), bits)
  rest.add(quarter_turn(bits).mul_int(quarters))
}

// Sums Euler's series for the arctangent. Up to an eighth of a turn, each term adds a bit or more.
fn small_angle(sine_times_cosine: Integer, sine_squared: Integer, bits: Size) -> Integer {
  var term = sine_times_cosine.abs(), total = Integer.from_int(0), n = 0
  while not term.is_zero() {
    total = total.add(term)
    n += 2
    term = divide(term.mul(sine_squared).shr(bits).mul_int(n), Integer.from_int(n + 1))
  }

  total.mul_int(sine_times_cosine.sign())
}

const finest = precisions[precisions.size - 1]

// This is Machin's formula. Its two small angles take far fewer terms than an eighth of a turn
// does.
const eighth_turn = angle_of_slope(5).mul_int(4).sub(angle_of_slope(239))

// Returns the angle of a slope of 1 in n, to the finest precision.
fn angle_of_slope(n: Int) -> Integer {
  length_squared = Integer.from_int(n * n + 1)
  sine_times_cosine = divide(one(finest).mul_int(n), length_squared)
  small_angle(sine_times_cosine, divide(one(finest), length_squared), finest)
}

fn quarter_turn(bits: Size) -> Integer { eighth_turn.shl(1).shr(finest - bits) }

fn one(bits: Size) -> Integer { Integer.from_int(1).shl(bits) }

fn divide(a: Integer, b: Integer) -> Integer {
  (a.div_rem_floor(b) else panic("no divisor here is 0")).quotient
}
