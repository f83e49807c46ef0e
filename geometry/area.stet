// Measures the ground that edges enclose: the polygon of their chords, plus the segment of a disk
// that lies between each chord and its edge.

import math { exact_sum, sum_of }
import ./arrangement { Arrangement, Edge }
import ./meeting { Vector }
import ./pin { Pin }
import ./precise

// An area is measured again, more closely, if floats could be off by more than this much of it.
pub const tolerance = 1e-9

// The most that one float operation rounds by, as a part of its result.
const rounding = F64.epsilon() / 2.0

// An area, and the most that it can be off by.
pub data Measure { area: F64, error: F64 }

fn Measure.is_good(self) -> Bool { @error < tolerance * @area.abs() }

// Returns the area on the left of a closed boundary, which follows some edges forward and others
// backward. It's negative if the boundary goes around a hole. It's within `tolerance` of the truth
// however thin the shape is, so its sign can be relied on.
pub fn enclosed(arrangement: Arrangement, forward: [Int], backward: [Int] = []) -> Measure {
  // Measuring from a vertex keeps the terms small, wherever the disks are.
  first = forward.first() else backward.first() else return Measure { area: 0.0, error: 0.0 }
  origin = arrangement.edges[first].from
  rough = estimate(arrangement, origin, forward, backward)
  if rough.is_good() { rough } else { measure_again(arrangement, origin, forward, backward) }
}

// Pins are enough if it was only the size of the disks that spoiled a measure, and cost far less
// than measuring every edge in big integers.
fn measure_again(
  arrangement: Arrangement,
  origin: Int,
  forward: [Int],
  backward: [Int],
) -> Measure {
  closer = pinned_estimate(arrangement, origin, forward, backward)
  if closer.is_good() { return closer }
  area = precise.enclosed(arrangement, forward, backward)
  Measure { area, error: 2.0 * rounding * area.abs() }
}

// Returns the area of a whole layer, given those of its cycles. A thin frame is nearly all hole, so
// parts that are each within `tolerance` can add up to something that isn't.
pub fn total(arrangement: Arrangement, layer: [Int], parts: [Measure]) -> F64 {
  if layer.is_empty() { return 0.0 }
  area = exact_sum(parts.map(part => part.area))
  sum = Measure { area, error: sum_of(parts, part => part.error) + rounding * area.abs() }
  if sum.is_good() {
    area
  } else {
    measure_again(arrangement, arrangement.edges[layer[0]].from, layer, []).area
  }
}

// Measures a closed boundary in floats.
fn estimate(arrangement: Arrangement, origin: Int, forward: [Int], backward: [Int]) -> Measure {
  add_up(forward, backward, edge => swept_from(arrangement, origin, arrangement.edges[edge]))
}

// Does the same from pins, which are as accurate as vertices on a rim of radius 1.
fn pinned_estimate(
  arrangement: Arrangement,
  origin: Int,
  forward: [Int],
  backward: [Int],
) -> Measure {
  home = Pin(arrangement, origin)
  var reached = origin, end = home
  add_up(forward, backward, index => {
    edge = arrangement.edges[index]
    start = if edge.from == reached { end } else { Pin(arrangement, edge.from) }
    end = if edge.to == origin { home } else { Pin(arrangement, edge.to) }
    reached = edge.to
    swept(arrangement, edge, home.to(start), start.to(end), 2.0, 1.0)
  })
}

// `term_of` returns an edge's part of the area, and its part of the error.
fn add_up(forward: [Int], backward: [Int], term_of: fn(Int) -> (F64, F64)) -> Measure {
  // What each addition rounds away is kept in `lost`. Otherwise the error would grow with the
  // number of edges, and a long ring of ordinary disks would need big integers.
  var area = 0.0, lost = 0.0, error = 0.0
  for (edges, direction) in [(forward, 1.0), (backward, -1.0)] {
    for index in edges {
      (term, term_error) = term_of(index)
      (sum, rest) = split_sum(area, direction * term)
      area = sum
      lost += rest
      error += term_error + rounding * lost.abs()
    }
  }

  Measure { area: area + lost, error: error + rounding * area.abs() }
}

// Returns a + b as a float, and exactly what that leaves out. This is Knuth's two-sum.
fn split_sum(a: F64, b: F64) -> (F64, F64) {
  sum = a + b
  from_b = sum - a
  (sum, (a - (sum - from_b)) + (b - from_b))
}

// Returns the signed area that a line from `origin` sweeps as its other end follows the edge, and a
// limit on how much the edge adds to a whole boundary's error.
fn swept_from(arrangement: Arrangement, origin: Int, edge: Edge) -> (F64, F64) {
  lever = between(arrangement, origin, edge.from)
  chord = between(arrangement, edge.from, edge.to)
  reach = offset_size(arrangement, edge.from) + offset_size(arrangement, edge.to)
  swept(arrangement, edge, lever, chord, reach, offset_size(arrangement, origin))
}

// `reach` adds up the radii that the edge's ends are placed by, and `origin_reach` is the origin's.
inline fn swept(
  arrangement: Arrangement,
  edge: Edge,
  lever: Vector,
  chord: Vector,
  reach: F64,
  origin_reach: F64,
) -> (F64, F64) {
  length = chord.length()
  segment = match edge.course {
    :counterclockwise(rim) => segment_of(edge, F64(arrangement.rims[rim].circle.radius), length)
    :clockwise(rim) => -segment_of(edge, F64(arrangement.rims[rim].circle.radius), length)
    :straight(_) => 0.0
  }

  // A misplaced vertex is misplaced alike for both its edges, so it only moves the area by a strip
  // along them. It's the rounding of the chord itself that grows with the lever.
  drift = 16.0 * rounding * (reach + origin_reach)
  lever_error = lever.length() * rounding * (reach + 4.0 * length)
  error = drift * (length + drift) + lever_error + 512.0 * rounding * segment.abs()
  (lever.cross(chord) / 2.0 + segment, error)
}

fn segment_of(edge: Edge, radius: F64, chord: F64) -> F64 {
  radius * radius * angle_less_sine(sweep(edge, radius, chord)) / 2.0
}

fn offset_size(arrangement: Arrangement, vertex: Int) -> F64 {
  F64(arrangement.anchor(vertex).radius)
}

// Returns the vector from one vertex to another.
fn between(arrangement: Arrangement, from: Int, to: Int) -> Vector {
  step = arrangement.anchor(from).center().to(arrangement.anchor(to).center())
  Vector { x: F64(step.x), y: F64(step.y) }
    + (arrangement.vertices[to].offset - arrangement.vertices[from].offset)
}

// Returns the angle that an edge of a rim turns through.
pub fn sweep_of(arrangement: Arrangement, rim: Int, edge: Edge) -> F64 {
  radius = F64(arrangement.rims[rim].circle.radius)
  sweep(edge, radius, between(arrangement, edge.from, edge.to).length())
}

// A short edge's chord gives its angle more precisely than the difference of two angles does.
fn sweep(edge: Edge, radius: F64, chord: F64) -> F64 {
  difference = (edge.end_angle - edge.start_angle).abs()
  if difference < 1.0 { 2.0 * (chord / (2.0 * radius)).asin() } else { difference }
}

// For a small angle the subtraction would cancel, so this uses the sine's series.
fn angle_less_sine(angle: F64) -> F64 {
  if angle >= 1.0 { return angle - angle.sin() }
  square = angle * angle
  var factor = 1.0
  for n in reverse 2..10 {
    factor = 1.0 - factor * square * (1.0 / F64(2 * n * (2 * n + 1)))
  }

  factor * square * angle / 6.0
}
