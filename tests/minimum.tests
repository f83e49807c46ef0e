// Small plots with known answers, for which patches a minimum area keeps and how much it leaves
// out.

import disks { PlotCoverage, PlotLoop }
import ../geometry/plots { box, moat }
import ./helpers { cover_plot, is_close, plot_of, rounds_to, shapes, signed_area }

fn areas(loops: [PlotLoop]) -> List<Text> {
  loops.map(signed_area).sorted_by(area => area).map(area => area.to_fixed(6))
}

fn three_corners() -> PlotCoverage { cover_plot([(3, 3, 3)], [[(0, 0), (12, 0), (0, 9)]]) }

test "three corners" {
  coverage = three_corners()
  expect areas(coverage.short_outline()) == ["1.931417", "8.035662", "15.758588"]
  expect areas(coverage.short_outline(minimum: 2.0)) == ["8.035662", "15.758588"]
  expect areas(coverage.short_outline(minimum: 10.0)) == ["15.758588"]
  expect coverage.short_outline(minimum: each(16.0, F64.infinity())) == []
  expect [2.0, 10.0, 16.0].map(minimum => coverage.left_out_area(1, minimum).to_fixed(6))
    == ["1.931417", "9.967078", "25.725666"]
  expect coverage.left_out_area(minimum: F64.infinity()) == coverage.short_area()
}

test "nothing to leave out" {
  (coverage, minimum) = (three_corners(), each(1.0, 0.0, -5.0, -F64.infinity(), F64.nan()))
  expect coverage.short_outline(1, minimum) == coverage.short_outline()
  expect coverage.left_out_area(1, minimum) == 0.0
}

test "a deeper depth" {
  coverage = cover_plot(List.filled_by(12, at => (at % 4 * 5, at / 4 * 5, 5)), [box(0, 0, 15, 10)])
  expect coverage.short_outline(3).size == 17
  expect areas(coverage.short_outline(3, 1.5)) == List.filled(7, "2.169426")
  expect coverage.left_out_area(3, 1.5).to_fixed(6) == "10.847131"
  expect coverage.short_outline(1, 1.5) == [] and coverage.left_out_area(1, 1.5) == 0.0
  depth = each(5, Int.max_value())
  expect areas(coverage.short_outline(depth, 100.0)) == ["150.000000"]
  expect coverage.left_out_area(depth, 100.0) == 0.0
  expect coverage.short_outline(depth, 151.0) == []
    and coverage.left_out_area(depth, 151.0) == 150.0
}

test "a tie" {
  coverage = cover_plot([], [box(0, 0, 10, 4), box(1, -1, 3, 5)])
  expect areas(coverage.short_outline(minimum: 4.0)) == ["4.000000", "28.000000"]
  expect coverage.left_out_area(minimum: 4.0) == 0.0
  minimum = each(4.5, 28.0)
  expect areas(coverage.short_outline(1, minimum)) == ["28.000000"]
  expect coverage.left_out_area(1, minimum) == 4.0
}

test "a tie on a lawn whose sides a rim crosses" {
  coverage = cover_plot([each((2, 5, 2), (0, 8, 1), (1, 6, 4))], [[(0, 0), (12, 0), (0, 9)]])
  expect shapes(coverage.short_outline(2, 54.0)) == ["///"]
  expect areas(coverage.short_outline(2, 54.0)) == ["54.000000"]
  expect coverage.left_out_area(2, 54.0) == 0.0
}

test "either side of the allowance" {
  coverage = cover_plot([], [box(0, 0, 10, 4), box(1, -1, 3, 5)])
  expect areas(coverage.short_outline(minimum: 4.000_000_004)) == ["4.000000", "28.000000"]
  expect coverage.left_out_area(minimum: 4.000_000_004) == 0.0
  expect areas(coverage.short_outline(minimum: 4.000_000_012)) == ["28.000000"]
  expect coverage.left_out_area(minimum: 4.000_000_012) == 4.0
}

test "a patch that's just two billionths short stays" {
  coverage = cover_plot([], [box(0, 0, 2, 499_999_999)])
  expect coverage.short_outline(minimum: 1e9).size == 1
  expect coverage.short_outline(minimum: 1e9 + 1e-6) == []
}

test "a wall splits the patches, but doesn't stop the spray" {
  polygons = [box(-10, -10, 10, 10), box(3, -11, 4, 11)]
  coverage = cover_plot([(0, 0, 5)], polygons)
  expect plot_of(polygons).area() == 380.0
    and areas(coverage.outline()) == ["4.087528", "67.357436"]
  expect areas(coverage.short_outline(minimum: 120.0)) == ["192.642564"]
  expect rounds_to(coverage.left_out_area(minimum: 120.0), "115.912472")
  expect areas(coverage.short_outline(2, 120.0)) == ["120.000000", "260.000000"]
  expect coverage.left_out_area(2, 120.0) == 0.0
}

test "a very small minimum" {
  n = 1_000_000_000_000
  coverage = cover_plot([(0, 0, n)], [box(0, 0, n, 1)])
  expect shapes(coverage.short_outline(minimum: 1e-13)) == ["-0//"]
  expect coverage.left_out_area(minimum: 1e-13) == 0.0
  expect coverage.short_outline(minimum: 1e-12) == []
  expect is_close(coverage.left_out_area(minimum: 1e-12), 1.666_666_667e-13, 1e-9)
}

test "a patch stays up to two billionths above the area that its loop shows, and no higher" {
  coverage = three_corners()
  ring = coverage.short_outline()[each(0..3)]
  expect coverage.short_outline(1, ring.area).has(ring)
  expect coverage.short_outline(1, ring.area * (1.0 + 1.999_999e-9)).has(ring)
  expect not coverage.short_outline(1, ring.area * (1.0 + 2.000_001e-9)).has(ring)
}

test "a small hole stays with its patch, and doesn't count toward its area" {
  coverage = cover_plot([], [box(0, 0, 10, 10), box(4, 4, 5, 5)])
  expect areas(coverage.short_outline(minimum: 99.0)) == ["-1.000000", "100.000000"]
  expect coverage.short_outline(minimum: 99.5) == []
    and coverage.left_out_area(minimum: 99.5) == 99.0
}

test "a patch in another's hole stays or goes by its own area" {
  // From the outside in, the patches have areas of 76, 220 and 16.
  coverage = cover_plot([], [box(-10, -10, 10, 10)] + moat(-8, -8, 8, 8) + moat(-2, -2, 2, 2))
  expect areas(coverage.short_outline(minimum: 76.0))
    == ["-324.000000", "-36.000000", "256.000000", "400.000000"]
  expect areas(coverage.short_outline(minimum: 77.0)) == ["-36.000000", "256.000000"]
  expect coverage.left_out_area(minimum: 76.0) == 16.0
  expect coverage.left_out_area(minimum: 77.0) == 92.0
}

test "frames whose loops have the same area in floats are still told apart" {
  // Each is a unit thick, but for the innermost, which is three.
  n = 1 << 61
  coverage = cover_plot(
    [],
    [box(-n, -n, n, n), box(7 - n, 7 - n, n - 7, n - 7)]
      + moat(2 - n, 2 - n, n - 2, n - 2)
      + moat(4 - n, 4 - n, n - 4, n - 4),
  )

  counts = [7.999, 8.001, 23.999, 24.001].map(size => coverage.short_outline(1, size * F64(n)).size)
  expect counts == [6, 2, 2, 0]
  expect is_close(coverage.left_out_area(minimum: 9.0 * F64(n)), 16.0 * F64(n), 1e-9)
}

test "a plot with no ground has no patches" {
  coverage = cover_plot([(1, 1, 1)], [box(0, 0, 4, 4), box(0, 0, 4, 4)])
  expect coverage.short_outline(minimum: 1.0) == [] and coverage.left_out_area(minimum: 1.0) == 0.0
}

test "a speck that's left out is measured by itself, however large the patch that stays" {
  n = 1_000_000_000_000
  coverage = cover_plot([(0, 0, n)], [box(0, -n, n, 1)])
  expect coverage.short_outline().size == 2 and coverage.short_outline(minimum: 1.0).size == 1
  expect is_close(coverage.left_out_area(minimum: 1.0), 1.0 / (6.0 * F64(n)), 1e-9)
}
