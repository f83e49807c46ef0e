// The points where a circle meets a side's line, in floats for speed and exactly for close calls.

import big { Integer }
import ./circle { Circle, square }
import ./meeting { Contact, ExactPoint, Vector, angle_of, to_float }
import ./side { Side, Step }
import ./surd { Surd }

// A circle, and a side whose line may cut it. Here a `Contact` says what a walk counterclockwise
// around the circle does to the ground on the line's left. So the line goes into the disk where the
// walk `leaves`, and comes out where it `enters`.
//
// Let d be the side's step, and w the step from the center to the side's start. Seen from the
// center, they meet at (aside * left(d) - contact.side * sqrt(room) * d) / |d|², where aside =
// cross(d, w), and room = r² * |d|² - aside².
pub data Chord { circle: Circle, side: Side }

// Products of four numbers up to this size can be added a few at a time in an i128.
const modest_limit = 1 << 30

fn Chord.to_start(self) -> Step { @circle.center().to(@side.start) }

fn Chord.is_modest(self) -> Bool {
  @side.step().is_within(modest_limit)
    and @to_start().is_within(modest_limit)
    and @circle.radius <= modest_limit
}

// Returns 1 if the line cuts the circle, 0 if it only touches it, and -1 if it misses it.
pub fn Chord.reach(self) -> Int {
  if @is_modest() { Int(@modest_room().sign()) } else { @room().sign() }
}

fn Chord.room(self) -> Integer {
  d = @side.step()
  aside = d.cross(@to_start())
  square(@circle.radius).mul(d.dot(d)).sub(aside.mul(aside))
}

fn Chord.modest_room(self) -> i128 {
  (d, w) = (@side.step(), @to_start())
  aside = d.x * w.y - d.y * w.x
  i128(@circle.radius) * @circle.radius * (d.x * d.x + d.y * d.y) - aside * aside
}

// Each is an integer that's rounded once. `foot` is the position that's nearest to the center.
data Terms { aside: F64, room: F64, foot: F64 }

fn Chord.terms(self) -> Terms {
  (d, w) = (@side.step(), @to_start())
  if not @is_modest() {
    return Terms { aside: to_float(d.cross(w)), room: to_float(@room()), foot: -to_float(d.dot(w)) }
  }

  Terms {
    aside: F64(d.x * w.y - d.y * w.x),
    room: F64(@modest_room()),
    foot: -F64(d.x * w.x + d.y * w.y),
  }
}

// Returns a point as seen from the circle's center. The line has to cut the circle or touch it, as
// `contact` says.
pub fn Chord.exact_offset(self, contact: Contact) -> ExactPoint {
  d = @side.step()
  (dx, dy) = (Integer.from_i128(d.x), Integer.from_i128(d.y))
  aside = d.cross(@to_start())
  radicand = @room().magnitude
  ExactPoint {
    x: Surd { whole: aside.mul(dy).neg(), coefficient: dx.mul_int(-contact.side), radicand },
    y: Surd { whole: aside.mul(dx), coefficient: dy.mul_int(-contact.side), radicand },
    denominator: d.dot(d),
  }
}

// Returns a point as seen from the circle's center, to within 1e-15 of the radius.
pub fn Chord.offset(self, contact: Contact) -> Vector {
  terms = @terms()
  d = Vector { x: F64(@side.step().x), y: F64(@side.step().y) }
  (d.perpendicular() * terms.aside - d * (F64(contact.side) * terms.room.sqrt()))
    / d.length_squared()
}

// Returns a point's angle on the circle, from 0 to tau.
pub fn Chord.angle(self, contact: Contact) -> F64 {
  angle_of(@offset(contact), () => @exact_offset(contact))
}

// How far along a side's line a point is, and the most that this can be off by. It's the dot
// product of the side's step with the step from its start to the point.
pub data Position { along: F64, error: F64 }

pub fn Chord.position(self, contact: Contact) -> Position {
  terms = @terms()
  half = terms.room.sqrt()
  Position {
    along: terms.foot - F64(contact.side) * half,
    error: 1e-15 * (terms.foot.abs() + half),
  }
}

pub fn Chord.exact_position(self, contact: Contact) -> Surd {
  Surd {
    whole: @side.step().dot(@to_start()).neg(),
    coefficient: Integer.from_int(-contact.side),
    radicand: @room().magnitude,
  }
}
