// The ground between two parallel lines. It fits around long, slanting sides, which their upright
// bounds don't.

import ./side { Bounds, Side }

// The lines head along (dx, dy), which is upward. `least` and `most` are their levels.
pub type Band { dx: Int, dy: Int, least: i128, most: i128 }

// Returns a band around all of these, which runs along a diagonal of their joint bounds.
pub fn Band.around(shapes: [Bounds], joint: Bounds) -> Band {
  // An eighth of the diagonal is short enough that no level overflows.
  diagonal = joint.low.to(joint.high)
  (dx, dy) = (Int(diagonal.x / 8), Int(diagonal.y / 8) + 1)
  (a, b) = (fitted(shapes, dx, dy), fitted(shapes, -dx, dy))
  if a.most - a.least <= b.most - b.least { a } else { b }
}

fn fitted(shapes: [Bounds], dx: Int, dy: Int) -> Band {
  var band = Band.along(shapes[0], dx, dy)
  for shape in shapes[1..] {
    own = Band.along(shape, dx, dy)
    band.least = min(band.least, own.least)
    band.most = max(band.most, own.most)
  }

  band
}

// A point's level is dx * y - dy * x, so it grows toward the left.
fn Band.along(bounds: Bounds, dx: Int, dy: Int) -> Band {
  (a, b) = (i128(dx) * bounds.low.y, i128(dx) * bounds.high.y)
  Band {
    dx,
    dy,
    least: min(a, b) - i128(dy) * bounds.high.x,
    most: max(a, b) - i128(dy) * bounds.low.x,
  }
}

// Returns 1 if all of a rectangle is left of the band, -1 if it's all right of it, and otherwise 0.
pub fn Band.hand_of(self, bounds: Bounds) -> Int {
  own = Band.along(bounds, @dx, @dy)
  Int(own.least > @most) - Int(own.most < @least)
}

pub fn Band.misses(self, side: Side) -> Bool {
  @hand_of(side.start.bounds()) * @hand_of(side.end.bounds()) > 0
}
