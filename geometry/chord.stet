// The points where a circle meets a side's line, in floats for speed and exactly for close calls.

part proofs/chord

import big { Integer }
import ./circle { Circle, square }
import ./meeting { Contact, ExactPoint, Vector, angle_of, has_length, to_float }
import ./side { Side, Step }
import ./surd { Surd, sign_of }

// A circle, and a side whose line may cut it. Here a `Contact` says what a walk counterclockwise
// around the circle does to the ground on the line's left. So the line goes into the disk where the
// walk `leaves`, and comes out where it `enters`.
//
// Let d be the side's step, and w the step from the center to the side's start. Seen from the
// center, they meet at (aside * left(d) - contact.side * sqrt(room) * d) / |d|², where aside =
// cross(d, w), and room = r² * |d|² - aside².
pub data Chord { circle: Circle, side: Side }

// Products of four numbers up to this size can be added a few at a time in an i128.
const modest_limit = 1 << 30

fn Chord.to_start(self) -> Step { @circle.center().to(@side.start) }

fn Chord.is_modest(self) -> Bool {
  @side.step().is_within(modest_limit)
    and @to_start().is_within(modest_limit)
    and @circle.radius <= modest_limit
}

// Returns 1 if the line cuts the circle, 0 if it only touches it, and -1 if it misses it.
pub fn Chord.reach(self) -> Int {
  claim result == sign_of(@true_room())

  if @is_modest() { Int(@modest_room().sign()) } else { @room().sign() }
}

// The line is |cross(d, w)| / |d| from the center, and this compares that with the radius.
spec fn Chord.true_room(self) -> Int {
  (dx, dy) = (@side.end.x - @side.start.x, @side.end.y - @side.start.y)
  aside = dx * (@side.start.y - @circle.y) - dy * (@side.start.x - @circle.x)
  @circle.radius * @circle.radius * (dx * dx + dy * dy) - aside * aside
}

// The point that's part / whole of the way along the side: is it outside the disk (1), on its rim
// (0) or inside it (-1)?
spec fn Chord.lie_at(self, part: Int, whole: Int) -> Int {
  x = (@side.start.x - @circle.x) * whole + (@side.end.x - @side.start.x) * part
  y = (@side.start.y - @circle.y) * whole + (@side.end.y - @side.start.y) * part
  sign_of(x * x + y * y - @circle.radius * @circle.radius * whole * whole)
}

// A line that's said to miss a disk has no point in it, and one that's said to touch it has none
// inside its rim.
pub proof fn reach_is_never_too_low(chord: Chord, part: Int, whole: Int) {
  require whole > 0, chord.side.start != chord.side.end

  claim chord.reach() >= -chord.lie_at(part, whole)

  (dx, dy) = (chord.side.end.x - chord.side.start.x, chord.side.end.y - chord.side.start.y)
  (wx, wy) = (chord.side.start.x - chord.circle.x, chord.side.start.y - chord.circle.y)
  no_nearer_than_the_line(
    dx,
    dy,
    wx * whole + dx * part,
    wy * whole + dy * part,
    dx * wy - dy * wx,
    whole,
    chord.circle.radius,
  )
}

fn Chord.room(self) -> Integer {
  claim result.value() == @true_room()

  d = @side.step()
  aside = d.cross(@to_start())
  square(@circle.radius).mul(d.dot(d)).sub(aside.mul(aside))
}

fn Chord.modest_room(self) -> i128 {
  (d, w) = (@side.step(), @to_start())
  aside = d.x * w.y - d.y * w.x
  i128(@circle.radius) * @circle.radius * (d.x * d.x + d.y * d.y) - aside * aside
}

// Each is an integer that's rounded once. `foot` is the position that's nearest to the center.
data Terms { aside: F64, room: F64, foot: F64 }

fn Chord.terms(self) -> Terms {
  (d, w) = (@side.step(), @to_start())
  if not @is_modest() {
    return Terms { aside: to_float(d.cross(w)), room: to_float(@room()), foot: -to_float(d.dot(w)) }
  }

  Terms {
    aside: F64(d.x * w.y - d.y * w.x),
    room: F64(@modest_room()),
    foot: -F64(d.x * w.x + d.y * w.y),
  }
}

spec fn Chord.has(self, contact: Contact) -> Bool {
  @side.start != @side.end and sign_of(@true_room()) == contact.side.abs()
}

// Says whether a point, as seen from the center, is on the side's line. Its cross product with the
// side has a whole term and a root term.
spec fn Chord.is_in_line(self, point: ExactPoint) -> Bool {
  (dx, dy) = (@side.end.x - @side.start.x, @side.end.y - @side.start.y)
  x = point.x.whole.value() - (@side.start.x - @circle.x) * point.denominator.value()
  y = point.y.whole.value() - (@side.start.y - @circle.y) * point.denominator.value()
  dx * y == dy * x and dx * point.y.coefficient.value() == dy * point.x.coefficient.value()
}

// Returns a point as seen from the circle's center. The line has to cut the circle or touch it, as
// `contact` says.
pub fn Chord.exact_offset(self, contact: Contact) -> ExactPoint {
  claim if @has(contact) { result.is_on(0, 0, @circle.radius) }
  claim if @has(contact) { @is_in_line(result) }

  d = @side.step()
  (dx, dy) = (Integer.from_i128(d.x), Integer.from_i128(d.y))
  aside = d.cross(@to_start())
  radicand = @room().magnitude
  point = ExactPoint {
    x: Surd { whole: aside.mul(dy).neg(), coefficient: dx.mul_int(-contact.side), radicand },
    y: Surd { whole: aside.mul(dx), coefficient: dy.mul_int(-contact.side), radicand },
    denominator: d.dot(d),
  }

  prove if @has(contact) { point.is_on(0, 0, @circle.radius) } by {
    right_triangle(point, d.x, d.y, aside.value(), contact.side, @circle.radius)
  }

  point
}

// Returns a point as seen from the circle's center, to within 1e-15 of the radius.
pub fn Chord.offset(self, contact: Contact) -> Vector {
  terms = @terms()
  d = Vector { x: F64(@side.step().x), y: F64(@side.step().y) }
  (d.perpendicular() * terms.aside - d * (F64(contact.side) * terms.room.sqrt()))
    / d.length_squared()
}

// Returns a point's angle on the circle, from 0 to tau.
pub fn Chord.angle(self, contact: Contact) -> F64 {
  angle_of(@offset(contact), () => @exact_offset(contact))
}

// How far along a side's line a point is, and the most that this can be off by. It's the dot
// product of the side's step with the step from its start to the point.
pub data Position { along: F64, error: F64 }

pub fn Chord.position(self, contact: Contact) -> Position {
  terms = @terms()
  half = terms.room.sqrt()
  Position {
    along: terms.foot - F64(contact.side) * half,
    error: 1e-15 * (terms.foot.abs() + half),
  }
}

pub fn Chord.exact_position(self, contact: Contact) -> Surd {
  Surd {
    whole: @side.step().dot(@to_start()).neg(),
    coefficient: Integer.from_int(-contact.side),
    radicand: @room().magnitude,
  }
}
