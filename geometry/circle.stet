// Circles with integer centers and radii, and how two of them lie.

import big { Integer }

pub type Radius = Int where it >= 0
pub data Circle { x: Int, y: Int, radius: Radius }

// How two disks lie. In `tangent_inside` and `nested`, it's the smaller one that's inside.
pub type Relation = apart | tangent_outside | crossing | tangent_inside | nested | identical

// The squares of numbers up to this size can be added a few at a time in an i128.
const modest_limit = 1 << 61

// Says whether the pair's squared lengths can be worked out without big integers.
pub fn is_modest(a: Circle, b: Circle) -> Bool {
  (i128(b.x) - a.x).abs() <= modest_limit
    and (i128(b.y) - a.y).abs() <= modest_limit
    and a.radius <= modest_limit
    and b.radius <= modest_limit
}

pub fn relation(a: Circle, b: Circle) -> Relation {
  claim result == true_relation(a, b)

  if a == b { return :identical }
  dx = i128(b.x) - a.x
  dy = i128(b.y) - a.y
  sum = i128(a.radius) + b.radius
  difference = i128(a.radius) - b.radius
  if is_modest(a, b) {
    distance_squared = dx * dx + dy * dy
    return classify(
      Int((distance_squared - sum * sum).sign()),
      Int((distance_squared - difference * difference).sign()),
    )
  }

  distance_squared = square(dx).add(square(dy))
  classify(distance_squared.compare(square(sum)), distance_squared.compare(square(difference)))
}

// Each column compares the distance between the centers with the sum or difference of the radii.
table classify(against_sum: Int, against_difference: Int) -> Relation {
  1 | _ => :apart
  0 | _ => :tangent_outside
  _ | 1 => :crossing
  _ | 0 => :tangent_inside
  _ | _ => :nested
}

pub fn square(n: i128) -> Integer {
  claim result.value() == n * n

  wide = Integer.from_i128(n)
  wide.mul(wide)
}

// The textbook definition, in arithmetic that can't overflow or round.
pub spec fn true_relation(a: Circle, b: Circle) -> Relation {
  distance_squared = (a.x - b.x) * (a.x - b.x) + (a.y - b.y) * (a.y - b.y)
  farthest = (a.radius + b.radius) * (a.radius + b.radius)
  nearest = (a.radius - b.radius) * (a.radius - b.radius)
  if distance_squared == 0 and nearest == 0 { return :identical }
  if distance_squared > farthest { return :apart }
  if distance_squared == farthest { return :tangent_outside }
  if distance_squared < nearest { return :nested }
  if distance_squared == nearest { :tangent_inside } else { :crossing }
}
