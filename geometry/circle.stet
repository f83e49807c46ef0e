// Circles with integer centers and radii, and how two of them lie.

import big { Integer }
import ./side { Bounds, Corner, product }
import ./surd { sign_of }

pub type Radius = Int where it >= 0
pub data Circle { x: Int, y: Int, radius: Radius }

pub fn Circle.center(self) -> Corner { Corner { x: @x, y: @y } }

// How two disks lie. In `tangent_inside` and `nested`, it's the smaller one that's inside.
pub type Relation = apart | tangent_outside | crossing | tangent_inside | nested | identical

// The squares of numbers up to this size can be added a few at a time in an i128.
const modest_limit = 1 << 61

// Says whether the pair's squared lengths can be worked out without big integers.
pub fn is_modest(a: Circle, b: Circle) -> Bool {
  (i128(b.x) - a.x).abs() <= modest_limit
    and (i128(b.y) - a.y).abs() <= modest_limit
    and a.radius <= modest_limit
    and b.radius <= modest_limit
}

pub fn relation(a: Circle, b: Circle) -> Relation {
  claim result == true_relation(a, b)

  if a == b { return :identical }
  dx = i128(b.x) - a.x
  dy = i128(b.y) - a.y
  sum = i128(a.radius) + b.radius
  difference = i128(a.radius) - b.radius
  if is_modest(a, b) {
    distance_squared = dx * dx + dy * dy
    return classify(
      Int((distance_squared - sum * sum).sign()),
      Int((distance_squared - difference * difference).sign()),
    )
  }

  distance_squared = square(dx).add(square(dy))
  classify(distance_squared.compare(square(sum)), distance_squared.compare(square(difference)))
}

// Each column compares the distance between the centers with the sum or difference of the radii.
table classify(against_sum: Int, against_difference: Int) -> Relation {
  1 | _ => :apart
  0 | _ => :tangent_outside
  _ | 1 => :crossing
  _ | 0 => :tangent_inside
  _ | _ => :nested
}

pub fn square(n: i128) -> Integer {
  claim result.value() == n * n

  product(n, n)
}

// The textbook definition, in arithmetic that can't overflow or round.
pub spec fn true_relation(a: Circle, b: Circle) -> Relation {
  distance_squared = (a.x - b.x) * (a.x - b.x) + (a.y - b.y) * (a.y - b.y)
  farthest = (a.radius + b.radius) * (a.radius + b.radius)
  nearest = (a.radius - b.radius) * (a.radius - b.radius)
  if distance_squared == 0 and nearest == 0 { return :identical }
  if distance_squared > farthest { return :apart }
  if distance_squared == farthest { return :tangent_outside }
  if distance_squared < nearest { return :nested }
  if distance_squared == nearest { :tangent_inside } else { :crossing }
}

spec fn holds(circle: Circle, x: Int, y: Int) -> Bool {
  (x - circle.x) * (x - circle.x) + (y - circle.y) * (y - circle.y) <= circle.radius * circle.radius
}

// Says whether a rectangle has no point in the disk or on its rim.
pub fn Circle.misses(self, bounds: Bounds) -> Bool {
  (low, high) = (bounds.low, bounds.high)
  @lie_at(
    max(max(i128(low.x) - @x, i128(@x) - high.x), 0),
    max(max(i128(low.y) - @y, i128(@y) - high.y), 0),
  ) > 0
}

// Says whether all of a rectangle is in the disk, and off its rim.
pub fn Circle.surrounds(self, bounds: Bounds) -> Bool {
  (low, high) = (bounds.low, bounds.high)
  @lie_at(max(i128(high.x) - @x, i128(@x) - low.x), max(i128(high.y) - @y, i128(@y) - low.y)) < 0
}

// Is a point that's this far from the center along each axis outside the disk (1), on its rim (0)
// or inside it (-1)? It needs no big integers, however large the disk is.
fn Circle.lie_at(self, dx: i128, dy: i128) -> Int {
  require dx >= 0, dy >= 0

  claim result == sign_of(dx * dx + dy * dy - @radius * @radius)

  if dx > @radius or dy > @radius { return 1 }
  Int((dx * dx + dy * dy - i128(@radius) * @radius).sign())
}

// Disks that share a point are never called apart.
pub proof fn overlap_is_never_missed(a: Circle, b: Circle, x: Int, y: Int) {
  require holds(a, x, y), holds(b, x, y)

  claim relation(a, b) != :apart

  triangle_inequality(a.x - x, a.y - y, a.radius, x - b.x, y - b.y, b.radius)
}

// A disk that's said to be inside another has no point outside it.
pub proof fn inside_means_inside(small: Circle, large: Circle, x: Int, y: Int) {
  require small.radius <= large.radius, holds(small, x, y)

  claim if relation(small, large) is :nested | :tangent_inside | :identical { holds(large, x, y) }

  gap = large.radius - small.radius
  dx = small.x - large.x
  dy = small.y - large.y
  if dx * dx + dy * dy <= gap * gap {
    triangle_inequality(x - small.x, y - small.y, small.radius, dx, dy, gap)
  }
}

// If (x1, y1) is at most r long, and (x2, y2) at most s, then their sum is at most r + s long.
proof fn triangle_inequality(x1: Int, y1: Int, r: Int, x2: Int, y2: Int, s: Int) {
  require r >= 0, s >= 0, x1 * x1 + y1 * y1 <= r * r, x2 * x2 + y2 * y2 <= s * s

  claim (x1 + x2) * (x1 + x2) + (y1 + y2) * (y1 + y2) <= (r + s) * (r + s)

  dot = x1 * x2 + y1 * y2
  cross = x1 * y2 - y1 * x2

  // Lagrange's identity shows that the dot product is at most the product of the lengths.
  prove dot * dot + cross * cross == (x1 * x1 + y1 * y1) * (x2 * x2 + y2 * y2)
  product_grows(x1 * x1 + y1 * y1, x2 * x2 + y2 * y2, r * r, s * s)
  prove cross * cross >= 0
  at_most_by_squares(dot, r * s)
}

proof fn product_grows(a: Int, b: Int, larger_a: Int, larger_b: Int) {
  require 0 <= a <= larger_a, 0 <= b <= larger_b

  claim a * b <= larger_a * larger_b
}

proof fn at_most_by_squares(a: Int, b: Int) {
  require b >= 0, a * a <= b * b

  claim a <= b
}
