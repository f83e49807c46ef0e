// Large plots with known answers. Each has to take about as long as a plainer one of its size.

import disks { Polygon }
import math { sum_of }
import ./support/layouts { Layout, box, expect_area, expect_count, expect_time }

// A field with 200 paths, which end at y = top.
fn field(top: Int = 9_900) -> List<Polygon> {
  [box(0, 0, 10_000, 10_000)] + List.filled_by(200, at => box(50 * at + 10, 100, 50 * at + 20, top))
}

fn check_beacons() {
  triples: List<(Int, Int, Int)> =
    List.filled_by(1_000, at => (7_919 * at % 10_007, 31 * at * at % 10_009, 6_000))
  fair = Layout { triples, polygons: field(110) }.cover().time
  trial = Layout { triples, polygons: field() }.cover()
  expect_area("beacons", trial.plot_area, 80_400_000.0)
  expect_area("beacons", trial.coverage.short_area(), 0.0)
  expect_count("beacons", trial.coverage.max_depth(), 957)
  areas = List.filled_by(957, layer => trial.coverage.area(layer + 1))
  expect_area("beacons", sum_of(areas, area => area), 49_981_297_310.6)
  expect_time("beacons", trial.time, fair)
}

fn check_drippers_and_stack() {
  drippers: List<(Int, Int, Int)> =
    List.filled_by(100_000, at => (at % 200 * 50 + 15, at / 200 * 19 + 200, 9))
  stack = List.filled(1_000, (5_000, 50, 40))
  fair = Layout { triples: drippers, polygons: field() }.cover().time
    + Layout { triples: stack, polygons: field() }.cover().time
  trial = Layout { triples: drippers + stack, polygons: field() }.cover()
  expect_area("drippers", trial.coverage.area(), 8_426_310.55)
  for depth in 2..=1_000 {
    expect_area("drippers", trial.coverage.area(depth), 5_026.548_246)
  }

  expect_area("drippers", trial.coverage.area(1_001), 0.0)
  for at in 0..drippers.size {
    lost = trial.coverage.loss("{at}") else panic("every disk has a loss")
    expect_area("drippers", lost, 84.212_840, 1e-8)
  }

  expect_time("drippers", trial.time, fair)
}

fn main() {
  check_beacons()
  check_drippers_and_stack()
}
