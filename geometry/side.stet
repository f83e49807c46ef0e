// The straight sides of polygons with integer corners, and exactly how points and other sides lie
// to them.

part proofs/side

import big { Integer }
import ./surd { sign_of }

pub data Corner { x: Int, y: Int }

// The way from one corner to another, which may be further than an Int can say.
pub data Step { x: i128, y: i128 }

pub data Side { start: Corner, end: Corner }

pub fn Corner.to(self, other: Corner) -> Step {
  Step { x: i128(other.x) - @x, y: i128(other.y) - @y }
}

// Returns the step turned a quarter turn to the left.
pub fn Step.left(self) -> Step { Step { x: -@y, y: @x } }

pub fn Step.is_within(self, limit: i128) -> Bool { -limit <= @x <= limit and -limit <= @y <= limit }

pub fn Step.dot(self, other: Step) -> Integer {
  claim result.value() == @x * other.x + @y * other.y

  product(@x, other.x).add(product(@y, other.y))
}

pub fn Step.cross(self, other: Step) -> Integer {
  claim result.value() == @x * other.y - @y * other.x

  product(@x, other.y).sub(product(@y, other.x))
}

pub fn product(a: i128, b: i128) -> Integer {
  claim result.value() == a * b

  if a.checked_mul(b) is some(small) { return Integer.from_i128(small) }
  Integer.from_i128(a).mul(Integer.from_i128(b))
}

// Returns 1 if the other step heads to the left of this one, -1 if it heads to the right, and 0 if
// they're parallel.
pub inline fn Step.turn_to(self, other: Step) -> Int {
  claim result == sign_of(@x * other.y - @y * other.x)

  if Int.of(@x) is some(x)
      and Int.of(@y) is some(y)
      and Int.of(other.x) is some(other_x)
      and Int.of(other.y) is some(other_y) {
    (left, right) = (i128(x) * other_y, i128(y) * other_x)
    return Int(left > right) - Int(left < right)
  }

  @cross(other).sign()
}

pub fn Side.step(self) -> Step { @start.to(@end) }

// Returns 1 if the corner is left of the side's line, -1 if it's right of it, and 0 if it's on it.
pub fn Side.turn_to(self, corner: Corner) -> Int { @step().turn_to(@start.to(corner)) }

// Says whether two sides share any point, even an end.
pub fn Side.meets(self, other: Side) -> Bool {
  @turn_to(other.start) * @turn_to(other.end) <= 0
    and other.turn_to(@start) * other.turn_to(@end) <= 0
    and @bounds().overlaps(other.bounds())
}

// An upright rectangle, with its edges.
pub data Bounds { low: Corner, high: Corner }

pub fn Corner.bounds(self) -> Bounds { Bounds { low: self, high: self } }

pub fn Side.bounds(self) -> Bounds { @start.bounds().union(@end.bounds()) }

pub fn Bounds.union(self, other: Bounds) -> Bounds {
  Bounds {
    low: Corner { x: min(@low.x, other.low.x), y: min(@low.y, other.low.y) },
    high: Corner { x: max(@high.x, other.high.x), y: max(@high.y, other.high.y) },
  }
}

pub fn Bounds.middle(self) -> Corner {
  Corner { x: @low.x / 2 + @high.x / 2, y: @low.y / 2 + @high.y / 2 }
}

// Returns the bounds of every point that rounds down to within these. No point of the land is
// beyond the Ints, so that part can be left out.
pub fn Bounds.with_fractions(self) -> Bounds {
  Bounds { low: @low, high: Corner { x: @high.x.saturating_add(1), y: @high.y.saturating_add(1) } }
}

pub fn Bounds.overlaps(self, other: Bounds) -> Bool {
  @low.x <= other.high.x
    and other.low.x <= @high.x
    and @low.y <= other.high.y
    and other.low.y <= @high.y
}

// Says whether the rectangle shares a point with a side's line, which goes on past both its ends.
pub fn Bounds.reaches_line(self, side: Side) -> Bool {
  if side.start.x == side.end.x { return @low.x <= side.start.x <= @high.x }
  if side.start.y == side.end.y { return @low.y <= side.start.y <= @high.y }

  // The line has to pass between the corner that's furthest to its left and the opposite one.
  step = side.step()
  (left_x, right_x) = if step.y > 0 { (@low.x, @high.x) } else { (@high.x, @low.x) }
  (left_y, right_y) = if step.x > 0 { (@high.y, @low.y) } else { (@low.y, @high.y) }
  side.turn_to(Corner { x: left_x, y: left_y }) >= 0
    and side.turn_to(Corner { x: right_x, y: right_y }) <= 0
}

// The point that's part / whole of the way along the side, times `whole`.
spec fn Side.at(self, part: Int, whole: Int) -> (Int, Int) {
  (@start.x * (whole - part) + @end.x * part, @start.y * (whole - part) + @end.y * part)
}

// Sides that share a point are always said to meet.
pub proof fn meeting_is_never_missed(first: Side, second: Side, a: Int, b: Int, whole: Int) {
  require whole > 0, 0 <= a <= whole, 0 <= b <= whole, first.at(a, whole) == second.at(b, whole)

  claim first.meets(second)

  ends_straddle(first, second, a, b, whole)
  ends_straddle(second, first, b, a, whole)
  ranges_overlap(first.start.x, first.end.x, a, second.start.x, second.end.x, b, whole)
  ranges_overlap(first.start.y, first.end.y, a, second.start.y, second.end.y, b, whole)
}
