// Plots for the tests to share.

import random
import ./circle { Circle }
import ./fine
import ./land { Land }
import ./polygon { sides_of }
import ./samples { awkward, corners }

pub type Polygon = List<(Int, Int)>

pub fn box(left: Int, bottom: Int, right: Int, top: Int) -> Polygon {
  [(left, bottom), (right, bottom), (right, top), (left, top)]
}

// Returns two cut-outs that together go all the way around a box, and are one unit thick.
pub fn moat(left: Int, bottom: Int, right: Int, top: Int) -> List<Polygon> {
  (west, south, east, north) = (left - 1, bottom - 1, right + 1, top + 1)
  [
    [(west, south), (east, south), (east, north), (right, top), (right, bottom), (left, bottom)],
    [(east, north), (west, north), (west, south), (left, bottom), (left, top), (right, top)],
  ]
}

// In a list of polygons, the first is the fence.
pub fn land_of(polygons: [Polygon]) -> Land {
  all = polygons.map(polygon => sides_of(corners(polygon)) else panic("it's sound"))
  Land(all[0], all[1..])
}

// Returns a sound polygon with its corners among these.
pub fn polygon_among(edit rng: random.Rng, pool: [(Int, Int)]) -> Polygon? {
  for _ in 0..100 {
    var polygon = List.filled_by(3 + rng.below(4), _ => pool[rng.below(pool.size)])
    if rng.below(3) == 0 {
      polygon = box(polygon[0].0, polygon[0].1, polygon[1].0, polygon[1].1)
    }

    if sides_of(corners(polygon)) is not none { return polygon }
  }

  none
}

// Returns a few polygons on the board that `crowd` uses, where they often touch and overlap.
pub fn yard(seed: u64) -> List<Polygon> {
  var rng = random.new(seed ^ 2)
  (width, pitch) = (3 + rng.below(5), 1 + rng.below(2))
  board = List.filled_by(width * width, at => (at % width * pitch - 4, at / width * pitch - 4))
  far = (width - 1) * pitch - 4
  var polygons = List<Polygon>()
  if rng.below(2) == 0 { polygons.push(box(-4, -4, far, far)) }
  for _ in 0..1 + rng.below(3) {
    polygons.push(polygon_among(edit rng, board) else panic("most polygons here are sound"))
  }

  polygons
}

// Returns a plot whose patches often have holes, and lie in each other's. It has moats, rings of
// disks, and stray disks and cut-outs, which often touch.
pub fn garden(seed: u64) -> (List<Circle>, List<Polygon>) {
  var rng = random.new(seed ^ 4)
  var all = List<Circle>(), polygons: List<Polygon> = [box(-12, -12, 12, 12)]
  for reach in [2, 5, 9] {
    (x, y) = (rng.below(2), rng.below(2))
    match rng.below(4) {
      0 | 1 => polygons.append(moat(x - reach, y - reach, x + reach, y + reach))
      2 if reach < 9 => {
        radius = reach * 3 / 4 + 1
        for (dx, dy) in [(reach, 0), (0, reach), (-reach, 0), (0, -reach)] {
          all.push(Circle { x: x + dx, y: y + dy, radius })
        }
      }
      else => {}
    }
  }

  for _ in 0..rng.below(6) {
    spread = 1 + rng.below(11)
    (x, y) = (rng.below(2 * spread) - spread, rng.below(2 * spread) - spread)
    if rng.below(3) == 0 {
      polygons.push([(x, y), (x + 1 + rng.below(2), y), (x + rng.below(3), y + 1 + rng.below(2))])
    } else {
      all.grow_by(1 + rng.below(2), Circle { x, y, radius: 1 + rng.below(3) })
    }
  }

  (all, polygons)
}

// Returns a few circles that floats do badly on, and polygons whose corners are on their rims, on
// their tangents or a unit away from those, or else close to where the rims crowd together.
pub fn awkward_yard(seed: u64) -> (List<Circle>, List<Polygon>) {
  var rng = random.new(seed ^ 3)
  all = copy awkward(seed).first_items(1 + rng.below(4))
  var pool: Polygon = [(Int.min_value(), Int.min_value()), (Int.max_value(), Int.min_value())]
  pool.push((0, Int.max_value()))
  for circle in all {
    (x, y, radius) = (i128(circle.x), i128(circle.y), i128(circle.radius))
    var steps: List<(i128, i128)> = [(0, 0), (radius, 0), (radius, radius), (-radius, radius)]
    steps.extend([(0, -radius), (radius / 5 * 3, radius / 5 * 4)])
    for other in all {
      (enters, _) = fine.crossings(circle, other) else continue
      near = [enters.x, enters.y].map(n => n.shr(fine.places).to_i128() else panic("it fits"))
      steps.push((near[0], near[1]))
    }

    for (dx, dy) in steps {
      nudges = List.filled_by(2, _ => [0, 0, 0, 0, 1, -1][rng.below(6)])
      pool.push(
        (Int.of(x + dx + nudges[0]) else continue, Int.of(y + dy + nudges[1]) else continue)
      )
    }
  }

  var polygons = List<Polygon>()
  for _ in 0..1 + rng.below(2) {
    if polygon_among(edit rng, pool[3..]) is some(polygon) { polygons.push(polygon) }
  }

  if polygons.is_empty() or rng.below(4) == 0 { polygons.insert(0, pool[..3]) }
  (all, polygons)
}

// Says whether a point that's on no side is in the plot.
pub fn is_in_plot(polygons: [Polygon], x: F64, y: F64) -> Bool {
  is_inside(polygons[0], x, y) and not polygons[1..].any(cut_out => is_inside(cut_out, x, y))
}

fn is_inside(polygon: Polygon, x: F64, y: F64) -> Bool {
  var sides_above = 0
  for at, (x1, y1) in polygon {
    (x2, y2) = polygon[(at + 1) % polygon.size]
    if (F64(x1) < x) == (F64(x2) < x) { continue }
    if F64(y1) + (x - F64(x1)) * F64(y2 - y1) / F64(x2 - x1) > y { sides_above += 1 }
  }

  sides_above % 2 == 1
}
