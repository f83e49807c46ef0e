// Checks a polygon's corners, and turns them into sides.

import ./side { Corner, Side }
import ./tree { Tree }

// Returns the polygon's sides, running counterclockwise. It's none if the polygon has fewer than
// three different corners, or if its sides meet anywhere but where one ends and the next begins.
pub fn sides_of(given: [Corner]) -> List<Side>? {
  var corners = copy given
  corners.dedup()
  if corners.first() == corners.last() { _ = corners.pop() }
  if corners.size < 3 { return none }

  if is_clockwise(corners) { corners.reverse() }
  sides = List.filled_by(corners.size, at => {
    Side { start: corners[at], end: corners[(at + 1) % corners.size] }
  })

  if is_simple(sides) { sides } else { none }
}

// A polygon can't be concave or straight at its leftmost corner, so it turns there as it does in
// all.
fn is_clockwise(corners: [Corner]) -> Bool {
  at = corners.find_min_by(corner => (corner.x, corner.y)) else panic("a polygon has corners")
  before = corners[(at + corners.size - 1) % corners.size]
  Side { start: before, end: corners[at] }.turn_to(corners[(at + 1) % corners.size]) < 0
}

fn is_simple(sides: [Side]) -> Bool {
  tree = Tree.of_sides(sides)
  for at, side in sides {
    next = (at + 1) % sides.size
    if doubles_back(side, sides[next]) { return false }
    for other in tree.along(side, side.bounds()) {
      is_neighbor = other == next or (other + 1) % sides.size == at
      if other > at and not is_neighbor and side.meets(sides[other]) { return false }
    }
  }

  true
}

fn doubles_back(side: Side, next: Side) -> Bool {
  side.step().turn_to(next.step()) == 0 and side.step().dot(next.step()).negative
}
