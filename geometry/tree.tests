import random
import ./side { Corner }

fn is_hit(bounds: Bounds, side: Side) -> Bool {
  (low, high) = (bounds.low, bounds.high)
  corners = [low, Corner { ..low, x: high.x }, high, Corner { ..low, y: high.y }]
  bounds.overlaps(Bounds { low: side.start, high: side.start })
    or [0, 1, 2, 3].any(at => side.meets(Side { start: corners[at], end: corners[(at + 1) % 4] }))
}

test "a side or a rectangle finds just the rectangles that it shares a point with, once each" (
  seed: u64,
) {
  var rng = random.new(seed)
  unit = each(1, 1 << 60)
  corners = List.filled_by(2 * rng.below(30), _ => {
    Corner { x: (rng.below(16) - 8) * unit, y: (rng.below(16) - 8) * unit }
  })

  sides = corners.chunks(2).map(ends => Side { start: ends[0], end: ends[1] })
  tree = Tree(sides.map(side => side.bounds()))
  indexes = List.filled_by(sides.size, index => index)
  for side in sides {
    expect tree.along(side, side.bounds()).sorted()
      == indexes.filter(index => is_hit(sides[index].bounds(), side))
    expect tree
        .groups(bounds => bounds.overlaps(side.bounds()), _ => false)
        .flat_map(span => copy tree.order[span.from..span.to])
        .sorted()
      == indexes.filter(index => sides[index].bounds().overlaps(side.bounds()))
  }
}

test "a tree of long, slanting sides finds every side that another meets, once" (seed: u64) {
  var rng = random.new(seed)
  (unit, dx, dy) = (each(1, 1_000, (1 << 57) - 1), rng.below(81) - 40, rng.below(41))
  sides = List.filled_by(16 + rng.below(50), _ => {
    (x, y) = (rng.below(41) - 20, rng.below(41) - 20)
    Side {
      start: Corner { x: (x - dx) * unit, y: (y - dy) * unit },
      end: Corner { x: (x + dx + rng.below(5)) * unit, y: (y + dy + rng.below(5)) * unit },
    }
  })

  tree = Tree.of_sides(sides)
  for side in sides {
    found = tree.along(side, side.bounds())
    for index, other in sides {
      expect found.count(one => one == index) == 1 or not side.meets(other)
    }
  }
}
