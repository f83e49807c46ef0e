// Draws large plots of many shapes, and changes each in a way that should add little to its time.

import disks { Polygon }
import math { tau }
import random { Rng }
import ./support/layouts { Layout, Scatter, box, expect_area, expect_count, expect_time, polar }

// The plots here are about this wide.
const width = 1_000_000

// A square field with paths that run nearly all the way up it, and lean a little.
fn field(edit rng: Rng, paths: Size) -> List<Polygon> {
  pitch = width / (paths + 2)
  lean = rng.below(pitch)
  [box(0, 0, width, width)] + List.filled_by(paths, at => {
    x = (at + 1) * pitch
    path: Polygon = [(x, 9), (x + 9, 9), (x + lean + 9, width - 9), (x + lean, width - 9)]
    path
  })
}

// Shallow disks that cross sides, and a deep heap whose rims they hardly cross, should take about
// as long together as apart. The heap is in a corner, or else over the whole field.
fn check_heap(edit rng: Rng, is_over_all: Bool) {
  polygons = field(edit rng, 20 + rng.below(100))
  radius = 1_500 + rng.below(1_500)
  shallow = Scatter { count: 40_000, width, smallest: radius, largest: radius }.draw(edit rng)
  rims = 1 + rng.below(5)
  heap: List<(Int, Int, Int)> = List.filled_by(1_000 + rng.below(500), at => {
    (100, 100, at % rims + if is_over_all { 2 * width } else { 50 })
  })

  (first, second) =
    (Layout { triples: shallow, polygons }.cover(), Layout { triples: heap, polygons }.cover())
  both = Layout { triples: shallow + heap, polygons }.cover()
  expect_area("a heap", both.coverage.area(heap.size / 10), second.coverage.area(heap.size / 10))
  expect_time("a heap", both.time, first.time + second.time)
}

// A long, narrow plot that runs north, with a jagged fence, and posts and disks all along it.
fn lane(edit rng: Rng) -> Layout {
  (count, pitch, across) =
    (3_000 + rng.below(3_000), 100 + rng.below(2_000), 100 + rng.below(2_000))
  east: Polygon = List.filled_by(count, at => (across + rng.below(across), at * pitch))
  west: Polygon = List.filled_by(count, at => (-rng.below(across), at * pitch))
  posts = List.filled_by(rng.below(count), _ => {
    (x, y) = (rng.below(across), rng.below(count * pitch))
    box(x, y, x + 1 + rng.below(across), y + 1 + rng.below(pitch))
  })

  Layout {
    triples: List.filled_by(
      rng.below(10 * count),
      _ => (rng.below(across), rng.below(count * pitch), 1 + rng.below(50)),
    ),
    polygons: [east + west.reversed()] + posts,
  }
}

// A field with many upright paths, and small disks between them. The paths wander a little as they
// go. They cut the field into strips, or else stop short and leave it like a comb.
fn rows(edit rng: Rng, is_comb: Bool) -> Layout {
  (count, bends) = (1_000 + rng.below(1_000), rng.below(3))
  (pitch, top) = (width / count, if is_comb { width - 100 } else { width })
  west: Polygon = List.filled_by(bends + 2, at => (rng.below(5 * pitch), top * at / (bends + 1)))
  path = west + west.reversed().map(((x, y)) => (x + 20, y))
  radius = 1 + rng.below(20)
  Layout {
    triples: Scatter { count: 20_000, width, smallest: radius, largest: radius }.draw(edit rng),
    polygons: [box(0, 0, width, width)]
      + List.filled_by(count, at => path.map(((x, y)) => (x + at * pitch, y))),
  }
}

// A plot should take about as long whichever way it's turned, and so should a minimum.
fn check_turns(name: Str, layout: Layout) {
  upright = layout.cover()
  minimum = 0.000_7 * upright.plot_area
  wanted = upright.sift(minimum)
  for (a, b) in [(0, 1), (-1, 0), (0, -1), (20, 21), (-12, 5), (11, -60)] {
    (trial, scale) = (layout.turned(a, b).cover(), F64(a * a + b * b))
    found = trial.sift(scale * minimum)
    expect_area(name, trial.coverage.area(), scale * upright.coverage.area())
    expect_area(name, found.left_out, scale * wanted.left_out)
    expect_count(name, found.kept.size, wanted.kept.size)
    expect_time("a minimum on {name}, turned to ({a}, {b})", found.time, wanted.time)
    expect_time("{name}, turned to ({a}, {b})", trial.time, upright.time)
  }
}

// Each rim is given by the angle to its center, and how far it reaches beyond the plot's middle.
fn time_from(distance: Int, rims: [(F64, Int)], polygons: [Polygon]) -> Duration {
  triples: List<(Int, Int, Int)> = rims.map(((angle, beyond)) => {
    (x, y) = polar(distance, angle)
    (x + width / 2, y + width / 2, distance + beyond)
  })

  Layout { triples, polygons }.cover().time
}

// Rims that cross a plot should take about as long however far off their centers are.
fn check_distances(edit rng: Rng, name: Str, polygons: [Polygon]) {
  rims =
    List.filled_by(200 + rng.below(200), _ => (tau * rng.float(), rng.below(width) - width / 2))
  fair = time_from(2 * width, rims, polygons)
  for bits in [27 + rng.below(10), 37 + rng.below(20), 62] {
    // On the very largest rims, crossings are too close in angle for floats to put them in order.
    factor = if bits > 50 { 3 } else { 1 }
    expect_time("{name}, from 2^{bits} away", time_from(1 << bits, rims, polygons), fair * factor)
  }
}

// A round fence with thousands of jagged sides.
fn surveyed(edit rng: Rng) -> Polygon {
  (count, roughness) = (3_000 + rng.below(5_000), 1 + rng.below(width / 50))
  List.filled_by(count, at => {
    (x, y) = polar(width / 2 - rng.below(roughness), tau * F64(at) / F64(count))
    (x + width / 2, y + width / 2)
  })
}

// A square field that two sets of paths cut into beds.
fn beds(edit rng: Rng) -> List<Polygon> {
  across = Layout { triples: [], polygons: field(edit rng, 30) }.swapped()
  field(edit rng, 30) + across.polygons[1..]
}

fn main() {
  var rng = random.new(1)
  for round in 0..4 { check_heap(edit rng, round % 2 == 0) }
  for _ in 0..3 { check_turns("a lane", lane(edit rng)) }
  for round in 0..4 { check_turns("rows", rows(edit rng, round % 2 == 0)) }
  check_distances(edit rng, "paths", field(edit rng, 100))
  check_distances(edit rng, "a survey", [surveyed(edit rng)])
  check_distances(edit rng, "beds", beds(edit rng))
}
