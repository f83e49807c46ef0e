import random
import ./samples { corners }

fn side_count(pairs: [(Int, Int)]) -> Int? {
  sides_of(corners(pairs)).map(sides => Int(sides.size))
}

test "a repeated corner counts once, and one may lie along a side" {
  expect side_count([(0, 0), (0, 4), (4, 4), (4, 0), (2, 0), (0, 0)]) == 5
  expect side_count([(0, 0), (0, 0), (4, 0), (4, 0), (4, 0), (0, 4), (0, 0), (0, 0)]) == 3
}

test "a polygon needs three different corners" {
  expect side_count([]) is none and side_count([(1, 1)]) is none
  expect side_count([(1, 1), (1, 1), (1, 1)]) is none
  expect side_count([(0, 0), (4, 0), (0, 0)]) is none
  expect side_count([(0, 0), (4, 0), (0, 0), (4, 0)]) is none
}

test "sides may not cross, overlap or touch" {
  expect side_count([(0, 0), (4, 4), (4, 0), (0, 4)]) is none
  expect side_count([(1, 1), (2, 2), (3, 3)]) is none
  expect side_count([(0, 0), (6, 0), (4, 0), (0, 4)]) is none
  expect side_count([(0, 0), (4, 0), (4, 4), (2, 0), (0, 4)]) is none
  expect side_count([(0, 0), (4, 0), (2, 2), (4, 4), (0, 4), (2, 2)]) is none
  expect side_count([(0, 0), (4, 0), (0, 4), (0, 0), (4, 0), (0, 4)]) is none
}

test "a notch that stops one unit short of a side is accepted, however long the side is" {
  (least, most) = (Int.min_value(), Int.max_value())
  gap = each(-1, 0, 1)
  notched = [(least, least), (most, most), (0, most), (5, 5 + gap), (least, 0)]
  expect (side_count(notched) is not none) == (gap == 1)
}

// A polygon that's at fault has two sides that cross outright, or a corner that
// lies on a side which it doesn't start or end.
fn is_sound(all: [Corner]) -> Bool {
  for at, start in all {
    side = Side { start, end: all[(at + 1) % all.size] }
    for other, corner in all {
      if other == at or other == (at + 1) % all.size { continue }
      if side.turn_to(corner) == 0 and corner.to(start).dot(corner.to(side.end)).sign() <= 0 {
        return false
      }

      across = Side { start: corner, end: all[(other + 1) % all.size] }
      if side.turn_to(across.start) * side.turn_to(across.end) < 0
          and across.turn_to(side.start) * across.turn_to(side.end) < 0 {
        return false
      }
    }
  }

  true
}

test "just the sound polygons are accepted, and they come back counterclockwise" (seed: u64) {
  var rng = random.new(seed)
  for _ in 0..50 {
    given = List.filled_by(3 + rng.below(5), _ => Corner { x: rng.below(5), y: rng.below(5) })
    var all = List<Corner>()
    for at, corner in given {
      if corner != given[(at + 1) % given.size] { all.push(corner) }
    }

    found = sides_of(given)
    expect (found is not none) == (all.size >= 3 and is_sound(all))
    sides = found else continue
    expect sides.sum(side => side.start.x * side.end.y - side.start.y * side.end.x) > 0
    expect Set.of(sides.map(side => side.start)) == Set.of(all) and sides.size == all.size
  }
}
