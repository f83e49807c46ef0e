// Large plots with known answers. Each has to take about as long as a plainer one of its size.

import disks { Polygon }
import math { sum_of, tau }
import ./support/layouts { Layout, box, expect_area, expect_count, expect_time, polar }

// A field with 200 paths, which end at y = top.
fn field(top: Int = 9_900) -> List<Polygon> {
  [box(0, 0, 10_000, 10_000)] + List.filled_by(200, at => box(50 * at + 10, 100, 50 * at + 20, top))
}

fn check_beacons() {
  triples: List<(Int, Int, Int)> =
    List.filled_by(1_000, at => (7_919 * at % 10_007, 31 * at * at % 10_009, 6_000))
  fair = Layout { triples, polygons: field(110) }.cover().time
  trial = Layout { triples, polygons: field() }.cover()
  expect_area("beacons", trial.plot_area, 80_400_000.0)
  expect_area("beacons", trial.coverage.short_area(), 0.0)
  expect_count("beacons", trial.coverage.max_depth(), 957)
  areas = List.filled_by(957, layer => trial.coverage.area(layer + 1))
  expect_area("beacons", sum_of(areas, area => area), 49_981_297_310.6)
  expect_time("beacons", trial.time, fair)
}

fn check_drippers_and_stack() {
  drippers: List<(Int, Int, Int)> =
    List.filled_by(100_000, at => (at % 200 * 50 + 15, at / 200 * 19 + 200, 9))
  stack = List.filled(1_000, (5_000, 50, 40))
  fair = Layout { triples: drippers, polygons: field() }.cover().time
    + Layout { triples: stack, polygons: field() }.cover().time
  trial = Layout { triples: drippers + stack, polygons: field() }.cover()
  expect_area("drippers", trial.coverage.area(), 8_426_310.55)
  for depth in 2..=1_000 {
    expect_area("drippers", trial.coverage.area(depth), 5_026.548_246)
  }

  expect_area("drippers", trial.coverage.area(1_001), 0.0)
  for at in 0..drippers.size {
    lost = trial.coverage.loss("{at}") else panic("every disk has a loss")
    expect_area("drippers", lost, 84.212_840, 1e-8)
  }

  expect_time("drippers", trial.time, fair)
}

fn check_verge() {
  out: Polygon = List.filled_by(15_000, at => (2_000 * at, at % 2 * 100))
  fence = out + out.reversed().map(((x, y)) => (x, 1_100 - y))
  verge = Layout {
    triples: List.filled_by(300_000, at => (100 * at, 7 * at % 20 * 55, 150)),
    polygons: [fence]
      + List.filled_by(3_000, at => box(10_000 * at + 50, 400, 10_000 * at + 250, 600)),
  }

  (east, north) = (verge.cover(), verge.swapped().cover())
  for trial in [east, north] {
    expect_area("verge", trial.plot_area, 29_878_000_000.0)
    expect_area("verge", trial.coverage.area(), 18_700_160_085.9)
  }

  expect_time("verge", max(east.time, north.time), min(east.time, north.time))
}

fn check_posts() {
  posts = List.filled_by(20_000, at => box(1_000 * at + 50, 400, 1_000 * at + 250, 600))
  strip = Layout { triples: [], polygons: [box(0, 0, 20_000_000, 1_000)] + posts }
  (east, north) = (strip.cover(), strip.swapped().cover())
  for trial in [east, north] {
    expect_area("posts", trial.plot_area, 19_200_000_000.0)
    dry = trial.coverage.short_outline()
    expect_count("posts", dry.count(ring => not ring.is_hole), 1)
    expect_count("posts", dry.count(ring => ring.is_hole), 20_000)
  }

  expect_time("posts", max(east.time, north.time), min(east.time, north.time))
}

fn check_slanting_paths() {
  w = 1_000_000
  upright = Layout {
    triples: List.filled_by(90_000, at => (at / 300 * 3_200 + 1_710, at % 300 * 3_200 + 1_600, 30)),
    polygons: [box(0, 0, w, w)] + List.filled_by(5_000, at => box(200 * at, 0, 200 * at + 20, w)),
  }

  path: Polygon = [(-w, 0), (40 - w, 0), (40, w), (0, w)]
  slanting = Layout {
    triples: upright.triples.map(((x, y, radius)) => (x + 110, y, radius)),
    polygons: [box(0, 0, w, w)]
      + List.filled_by(5_000, at => path.map(((x, y)) => (x + 400 * at, y))),
  }

  trial = slanting.cover()
  sifting = trial.sift(1e6)
  expect_area("slanting paths", trial.coverage.short_area(), 899_745_530_995.0)
  expect_count("slanting paths", sifting.kept.count(ring => not ring.is_hole), 4_986)
  expect_count("slanting paths", sifting.kept.count(ring => ring.is_hole), 90_000)
  expect_area("slanting paths", sifting.left_out, 7_056_000.0)

  // An upright strip is the quickest of all shapes, since it fills its bounds.
  expect_time("slanting paths", sifting.time, upright.cover().sift(1e6).time * 2)
}

fn transmitters(distance: Int) -> Layout {
  fence =
    List.filled_by(10_000, at => polar(500_000 - 7_919 * at % 10_000, tau * F64(at) / 10_000.0))
  triples: List<(Int, Int, Int)> = List.filled_by(1_000, at => {
    (x, y) = polar(distance, F64(at + 1))
    (x, y, distance - 499_000 + 1_000 * (at + 1))
  })

  Layout { triples, polygons: [fence] }
}

fn check_transmitters() {
  (near, far) = (transmitters(1_000_000).cover(), transmitters(10_000_000_000).cover())
  for trial in [near, far] {
    expect_area("transmitters", trial.plot_area, 769_770_556_260.0)
    expect_area("transmitters", trial.coverage.short_area(), 0.0)
  }

  expect_count("transmitters", near.coverage.max_depth(), 506)
  expect_count("transmitters", far.coverage.max_depth(), 510)
  expect_time("transmitters", far.time, near.time)
}

fn main() {
  check_beacons()
  check_drippers_and_stack()
  check_posts()
  check_verge()
  check_slanting_paths()
  check_transmitters()
}
