import random

fn side(x1: Int, y1: Int, x2: Int, y2: Int) -> Side {
  Side { start: Corner { x: x1, y: y1 }, end: Corner { x: x2, y: y2 } }
}

test "a corner is told from a side's line by one unit, right across the Ints" {
  (least, most) = (Int.min_value(), Int.max_value())
  diagonal = side(least, least, most, most)
  miss = each(-1, 0, 1)
  expect diagonal.turn_to(Corner { x: most - 1, y: most - 1 + miss }) == miss
}

// On a board of 4 by 4, sides that meet do so at a multiple of 1/n along the first, for an n of at
// most 18. So this tries each such point.
fn share_a_point(a: Side, b: Side) -> Bool {
  for parts in 1..=18 {
    for part in 0..=parts {
      x = a.start.x * (parts - part) + a.end.x * part
      y = a.start.y * (parts - part) + a.end.y * part
      (x1, y1) = (b.start.x * parts - x, b.start.y * parts - y)
      (x2, y2) = (b.end.x * parts - x, b.end.y * parts - y)
      if x1 * y2 == y1 * x2 and x1 * x2 + y1 * y2 <= 0 { return true }
    }
  }

  false
}

test "sides meet just when they share a point, at any scale" (seed: u64) {
  var rng = random.new(seed)
  for _ in 0..50 {
    at = List.filled_by(8, _ => rng.below(4) - 2)
    wanted = share_a_point(side(at[0], at[1], at[2], at[3]), side(at[4], at[5], at[6], at[7]))
    for unit in [1, 1 << 62] {
      far = at.map(n => n * unit)
      expect side(far[0], far[1], far[2], far[3]).meets(side(far[4], far[5], far[6], far[7]))
        == wanted
    }
  }
}
