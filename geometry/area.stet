// Measures the ground that edges enclose: the polygon of their chords, plus the segment of a disk
// that lies between each chord and its edge.

import ./arrangement { Arrangement, Edge }
import ./meeting { Vector }

// Returns the area on the left of a cycle, which is negative if the cycle goes around a hole.
pub fn enclosed(arrangement: Arrangement, cycle: [Int]) -> F64 {
  // Measuring from a vertex keeps the terms small, wherever the disks are.
  origin = arrangement.edges[cycle[0]].from
  var area = 0.0
  for index in cycle {
    edge = arrangement.edges[index]
    chord = between(arrangement, edge.from, edge.to)
    radius = F64(arrangement.rims[edge.rim].circle.radius)
    segment = radius * radius * angle_less_sine(sweep(edge, radius, chord.length())) / 2.0
    area += between(arrangement, origin, edge.from).cross(chord) / 2.0 + segment
  }

  area
}

// Returns the vector from one vertex to another.
fn between(arrangement: Arrangement, from: Int, to: Int) -> Vector {
  start = arrangement.vertices[from]
  end = arrangement.vertices[to]
  a = arrangement.rims[start.rim].circle
  b = arrangement.rims[end.rim].circle
  Vector { x: F64(i128(b.x) - a.x), y: F64(i128(b.y) - a.y) } + (end.offset - start.offset)
}

// A short edge's chord gives its angle more precisely than the difference of two angles does.
fn sweep(edge: Edge, radius: F64, chord: F64) -> F64 {
  difference = edge.end_angle - edge.start_angle
  if difference < 1.0 { 2.0 * (chord / (2.0 * radius)).asin() } else { difference }
}

// For a small angle the subtraction would cancel, so this uses the sine's series.
fn angle_less_sine(angle: F64) -> F64 {
  if angle >= 1.0 { return angle - angle.sin() }
  square = angle * angle
  var factor = 1.0
  for n in reverse 2..10 {
    factor = 1.0 - factor * square * (1.0 / F64(2 * n * (2 * n + 1)))
  }

  factor * square * angle / 6.0
}
