// Measures the ground that edges enclose. That's the polygon of their chords, plus the segment of a
// disk that lies between each chord and its edge. So each edge adds one term to the area.
//
// An area is tried in up to three ways, each slower than the last, until its error bound is within
// `tolerance` of it:
// 1. In floats, from the vertices' own offsets. That's nearly always enough.
// 2. In floats, from pins (pin.stet). They're enough if only the disks' size spoiled the first try.
// 3. In big integers (precise.stet), which can measure any ground, however thin.

import math { exact_sum, sum_of }
import ./arrangement { Arrangement, Edge }
import ./meeting { Vector }
import ./pin { Pin }
import ./precise

// An area is measured again, more closely, if floats could be off by more than this much of it.
pub const tolerance = 1e-9

// The most that one float operation rounds by, as a part of its result.
const rounding = F64.epsilon() / 2.0

// An area, and the most that it can be off by.
pub data Measure { area: F64, error: F64 }

fn Measure.is_good(self) -> Bool { @error < tolerance * @area.abs() }

// Returns the area on the left of a closed boundary, which follows some edges forward and others
// backward. It's negative if the boundary goes around a hole. It's within `tolerance` of the truth
// however thin the shape is, so its sign can be relied on.
pub fn enclosed(arrangement: Arrangement, forward: [Int], backward: [Int] = []) -> Measure {
  // Measuring from a vertex keeps the terms small, wherever the disks are.
  first = forward.first() else backward.first() else return Measure { area: 0.0, error: 0.0 }
  origin = arrangement.edges[first].from
  rough = float_estimate(arrangement, origin, forward, backward)
  if rough.is_good() { rough } else { measure_again(arrangement, origin, forward, backward) }
}

// Makes the second try, and the third if that isn't enough.
fn measure_again(
  arrangement: Arrangement,
  origin: Int,
  forward: [Int],
  backward: [Int],
) -> Measure {
  closer = pinned_estimate(arrangement, origin, forward, backward)
  if closer.is_good() { return closer }
  area = precise.enclosed(arrangement, forward, backward)
  Measure { area, error: 2.0 * rounding * area.abs() }
}

// Returns the area of a whole layer, given those of its cycles. A thin frame is nearly all hole, so
// parts that are each within `tolerance` can add up to something that isn't.
pub fn total(arrangement: Arrangement, layer: [Int], parts: [Measure]) -> F64 {
  if layer.is_empty() { return 0.0 }
  area = exact_sum(parts.map(part => part.area))
  sum = Measure { area, error: sum_of(parts, part => part.error) + rounding * area.abs() }
  if sum.is_good() {
    area
  } else {
    measure_again(arrangement, arrangement.edges[layer[0]].from, layer, []).area
  }
}

// The first try.
fn float_estimate(
  arrangement: Arrangement,
  origin: Int,
  forward: [Int],
  backward: [Int],
) -> Measure {
  add_up(forward, backward, edge => float_term(arrangement, origin, arrangement.edges[edge]))
}

// Returns an edge's term, with its ends placed by their own offsets.
fn float_term(arrangement: Arrangement, origin: Int, edge: Edge) -> Measure {
  lever = between(arrangement, origin, edge.from)
  chord = between(arrangement, edge.from, edge.to)
  end_radii = anchor_radius(arrangement, edge.from) + anchor_radius(arrangement, edge.to)
  edge_term(arrangement, edge, lever, chord, end_radii, anchor_radius(arrangement, origin))
}

// A pin is as accurate as a vertex on a rim of this radius.
const pin_radius = 1.0

// The second try.
fn pinned_estimate(
  arrangement: Arrangement,
  origin: Int,
  forward: [Int],
  backward: [Int],
) -> Measure {
  home = Pin(arrangement, origin)
  var reached = origin, end = home
  add_up(forward, backward, index => {
    edge = arrangement.edges[index]
    start = if edge.from == reached { end } else { Pin(arrangement, edge.from) }
    end = if edge.to == origin { home } else { Pin(arrangement, edge.to) }
    reached = edge.to
    edge_term(arrangement, edge, home.to(start), start.to(end), pin_radius + pin_radius, pin_radius)
  })
}

// `term_of` returns an edge's part of the area, and its part of the error.
fn add_up(forward: [Int], backward: [Int], term_of: fn(Int) -> Measure) -> Measure {
  // What each addition rounds away is kept in `lost`. Otherwise the error would grow with the
  // number of edges, and a long ring of ordinary disks would need big integers.
  var area = 0.0, lost = 0.0, error = 0.0
  for (edges, direction) in [(forward, 1.0), (backward, -1.0)] {
    for index in edges {
      term = term_of(index)
      (sum, rest) = split_sum(area, direction * term.area)
      area = sum
      lost += rest
      error += term.error + rounding * lost.abs()
    }
  }

  Measure { area: area + lost, error: error + rounding * area.abs() }
}

// Returns a + b as a float, and exactly what that leaves out. This is Knuth's two-sum.
fn split_sum(a: F64, b: F64) -> (F64, F64) {
  sum = a + b
  from_b = sum - a
  (sum, (a - (sum - from_b)) + (b - from_b))
}

// The next three count how many times `rounding` a term can be off by. They're worked out roughly
// and rounded up, and area.tests compares the bound that they give with the true error.

// A vertex is off by up to 1e-15 of its anchor's radius, which is 9 roundings. The rest allows for
// subtracting one offset from another.
const vertex_roundings = 16.0

// The triangle's area is rounded about once each in the lever, the chord and their cross product,
// and once more when the segment is added.
const triangle_roundings = 4.0

// A long edge's sweep is the difference of two angles that are each off by up to 3e-15, so it's off
// by about 60 roundings. The segment is most sensitive to that at a sweep of 1, where it changes by
// 3 parts for each radian. That makes about 200, and this is over twice as many.
const segment_roundings = 512.0

// Returns an edge's signed part of the area, and a limit on how much it adds to a whole boundary's
// error. That part is the triangle from the origin to the chord, plus the segment. `lever` leads
// from the origin to the edge's start. The radii are those of the anchors of both ends added
// together, and of the origin's anchor.
inline fn edge_term(
  arrangement: Arrangement,
  edge: Edge,
  lever: Vector,
  chord: Vector,
  end_radii: F64,
  origin_radius: F64,
) -> Measure {
  length = chord.length()
  segment = match edge.course {
    :counterclockwise(rim) => segment_of(edge, F64(arrangement.rims[rim].circle.radius), length)
    :clockwise(rim) => -segment_of(edge, F64(arrangement.rims[rim].circle.radius), length)
    :straight(_) => 0.0
  }

  // A misplaced vertex is misplaced alike for both its edges, so it only moves the area by a strip
  // along them. It's the rounding of the chord itself that grows with the lever.
  drift = vertex_roundings * rounding * (end_radii + origin_radius)
  lever_error = lever.length() * rounding * (end_radii + triangle_roundings * length)
  error = drift * (length + drift) + lever_error + segment_roundings * rounding * segment.abs()
  Measure { area: lever.cross(chord) / 2.0 + segment, error }
}

fn segment_of(edge: Edge, radius: F64, chord: F64) -> F64 {
  radius * radius * angle_less_sine(central_angle(edge, radius, chord)) / 2.0
}

fn anchor_radius(arrangement: Arrangement, vertex: Int) -> F64 {
  F64(arrangement.anchor(vertex).radius)
}

// Returns the vector from one vertex to another.
inline fn between(arrangement: Arrangement, from: Int, to: Int) -> Vector {
  step = arrangement.anchor(from).center().to(arrangement.anchor(to).center())
  Vector { x: to_float(step.x), y: to_float(step.y) }
    + (arrangement.vertices[to].offset - arrangement.vertices[from].offset)
}

// This is the same as F64(n). Nearly every step fits in an Int, which is much quicker to convert.
fn to_float(n: i128) -> F64 {
  if Int.of(n) is some(small) { F64(small) } else { F64(n) }
}

// Returns the angle that an edge of a rim turns through, which an `Arc` calls its sweep.
pub fn sweep_of(arrangement: Arrangement, rim: Int, edge: Edge) -> F64 {
  radius = F64(arrangement.rims[rim].circle.radius)
  central_angle(edge, radius, between(arrangement, edge.from, edge.to).length())
}

// A short edge's chord gives its angle more precisely than the difference of two angles does.
fn central_angle(edge: Edge, radius: F64, chord: F64) -> F64 {
  difference = (edge.end_angle - edge.start_angle).abs()
  if difference < 1.0 { 2.0 * (chord / (2.0 * radius)).asin() } else { difference }
}

// For a small angle the subtraction would cancel, so this uses the sine's series.
fn angle_less_sine(angle: F64) -> F64 {
  if angle >= 1.0 { return angle - angle.sin() }
  square = angle * angle
  var factor = 1.0
  for n in reverse 2..10 {
    factor = 1.0 - factor * square * (1.0 / F64(2 * n * (2 * n + 1)))
  }

  factor * square * angle / 6.0
}
