import math { pi }
import ./circle { relation }
import ./fine
import ./samples { awkward }

fn meeting(radius: Int, other: (Int, Int, Int), contact: Contact) -> Meeting {
  Meeting {
    circle: Circle { x: 0, y: 0, radius },
    other: Circle { x: other.0, y: other.1, radius: other.2 },
    contact,
  }
}

fn order(a: Meeting, b: Meeting) -> Int { a.exact_offset().compare_angle(b.exact_offset()) }

test "a walk enters the other disk on the right, and leaves it on the left" {
  unit = each(1, 1_000_003, 1 << 60)
  contact = each(Contact.enters, Contact.leaves)
  offset = meeting(5 * unit, (6 * unit, 0, 5 * unit), contact).offset() / F64(unit)
  expect (offset - Vector { x: 3.0, y: if contact == :enters { -4.0 } else { 4.0 } }).length()
    < 5e-15
}

test "tangent circles touch on the line through their centers" {
  expect meeting(2, (0, 5, 3), :touches).angle() == pi / 2.0
  expect meeting(2, (0, 1, 1), :touches).angle() == pi / 2.0
  expect meeting(2, (1, 0, 3), :touches).angle() == pi
  expect meeting(2, (5, 0, 3), :touches).angle() == 0.0
}

test "points a hair from angle 0 fall at the right ends" {
  huge = 1 << 60
  expect meeting(huge, (huge, -2, 1), :leaves).angle() == tau
  expect meeting(huge, (huge, -1, 1), :leaves).angle() == 0.0
  expect meeting(huge, (huge, 2, 1), :enters).angle() < 1e-15
}

test "three circles through one point agree on it, and a miss by one doesn't" {
  unit = each(1, 1 << 59)
  through = meeting(5 * unit, (6 * unit, 0, 5 * unit), :leaves)
  expect order(through, meeting(5 * unit, (0, 8 * unit, 5 * unit), :enters)) == 0
  expect order(through, meeting(5 * unit, (6 * unit, 8 * unit, 5 * unit), :touches)) == 0
  expect order(through, meeting(5 * unit, (0, 8 * unit, 5 * unit - 1), :enters)) == -1
  expect order(through, meeting(5 * unit, (0, 8 * unit, 5 * unit + 1), :enters)) == 1
}

test "the exact order is the order of the angles, all the way around" {
  var points = List<Meeting>()
  for x in -4..=4 {
    for y in -4..=4 {
      if x == 0 and y == 0 { continue }
      for contact in [Contact.enters, :leaves] { points.push(meeting(5, (x, y, 5), contact)) }
    }
  }

  exact = points.map(point => (point.angle(), point.exact_offset()))
  for (a_angle, a) in exact {
    for (b_angle, b) in exact {
      gap = a_angle - b_angle
      expect a.compare_angle(b) == if gap.abs() < 1e-9 { 0 } else if gap < 0.0 { -1 } else { 1 }
    }
  }
}

test "a point's side of a line is exact" {
  unit = each(1, 1 << 59)
  nudge = each(-1, 0, 1)
  point = meeting(5 * unit, (6 * unit, 0, 5 * unit), :leaves)
  seen_from_left = point.exact_offset().moved(Step { x: 3 * unit, y: 0 })
  expect seen_from_left.side_of(Step { x: 12 * unit, y: 8 * unit + nudge }) == -nudge
}

// The bound that the comment on `angle_doubt` states.
const angle_error = 3e-15

// A comparison has the errors of two angles, and in `turn` the rounding of two sums near 2 * tau.
expect angle_doubt > 2.0 * angle_error + 2.0 * F64.epsilon() * 2.0 * tau

// Returns each place where a circle meets another, and where `fine` says that it is.
fn meetings_of(circle: Circle, all: [Circle]) -> List<(Meeting, fine.Point)> {
  var found = List<(Meeting, fine.Point)>()
  for other in all {
    (enters, leaves) = fine.crossings(circle, other) else continue
    if relation(circle, other) == :crossing {
      found.push((Meeting { circle, other, contact: :enters }, enters))
      found.push((Meeting { circle, other, contact: :leaves }, leaves))
    } else {
      found.push((Meeting { circle, other, contact: :touches }, enters))
    }
  }

  found
}

test "a point's floats are as close to the truth as the comments say" (seed: u64) {
  all = awkward(seed)
  for circle in all {
    for (found, truth) in meetings_of(circle, all) {
      offset = found.offset()
      expect fine.miss(offset.x, truth.x).hypot(fine.miss(offset.y, truth.y))
        < 1e-15 * F64(circle.radius)
      expect fine.miss(found.angle(), truth.angle()) < angle_error
    }
  }
}

test "the exact order is the true order, however close the points are" (seed: u64) {
  all = awkward(seed)
  points = meetings_of(all[0], all).map(((found, truth)) => (found.exact_offset(), truth.angle()))
  for (a, a_angle) in points {
    for (b, b_angle) in points {
      gap = a_angle.sub(b_angle)
      expect a.compare_angle(b) == if fine.is_noise(gap) { 0 } else { gap.sign() }
    }
  }
}
