// Plots of any size, compared with the fine model. Each answer has to be right to a billionth of
// itself, so what should be 0 has to be exactly 0.

import disks { PlotCoverage, PlotLoop }
import math { sum_of }
import ../geometry/circle { Circle }
import ../geometry/plots { Polygon, awkward_yard, box }
import ../geometry/samples { circles }
import ./fine_strips { area }
import ./helpers { cover_plot, is_close, labeled, plot_of, signed_area }

fn expect_area(found: F64, loops: [PlotLoop], wanted: F64) {
  expect is_close(found, wanted, 1e-9) and loops.is_empty() == (wanted == 0.0)
  signed = sum_of(loops, signed_area)
  expect (signed - wanted).abs() <= 1e-9 * sum_of(loops, ring => ring.area)
}

// Whatever the minimum, the patches that are kept and those that aren't make up the short ground.
fn expect_shared_out(coverage: PlotCoverage, depth: Int) {
  for ring in coverage.short_outline(depth) {
    kept = coverage.short_outline(depth, ring.area)
    found = sum_of(kept, signed_area) + coverage.left_out_area(depth, ring.area)
    expect (found - coverage.short_area(depth)).abs()
      <= 1e-9 * (coverage.short_area(depth) + sum_of(kept, other => other.area))
  }
}

// A lone patch's true area is that of all the short ground, so it has to stay at that minimum.
fn expect_tie_stays(coverage: PlotCoverage, depth: Int, true_area: F64) {
  loops = coverage.short_outline(depth)
  if loops.count(ring => not ring.is_hole) != 1 { return }
  minimum = true_area.nextafter(0.0)  // The model's own answer may have been rounded up.
  expect coverage.short_outline(depth, minimum) == loops
  expect coverage.left_out_area(depth, minimum) == 0.0
}

fn expect_accurate(all: [Circle], polygons: [Polygon]) {
  plot = plot_of(polygons)
  coverage = disks.cover_plot(labeled(all), plot)
  cells = fine_strips.cells(all, polygons)
  expect is_close(plot.area(), area(cells, _ => true), 1e-9)
  for depth in 1..=all.size + 1 {
    covered = area(cells, cell => cell.disks.size >= depth)
    expect (depth <= coverage.max_depth()) == (covered > 0.0)
    expect_area(coverage.area(depth), coverage.outline(depth), covered)
    short = area(cells, cell => cell.disks.size < depth)
    expect_area(coverage.short_area(depth), coverage.short_outline(depth), short)
    expect_tie_stays(coverage, depth, short)
    expect is_close(coverage.area(depth) + coverage.short_area(depth), plot.area(), 1e-9)
    expect_shared_out(coverage, depth)
    for disk in 0..all.size {
      loss = coverage.loss("{disk}", depth) else panic("every disk has a loss")
      expect is_close(
        loss,
        area(cells, cell => cell.disks.size == depth and cell.disks.has(disk)),
        1e-9,
      )
    }
  }
}

test "plots whose sides only just meet or miss the rims are measured to a billionth" (seed: u64) {
  set_time_limit(120s)
  (all, polygons) = awkward_yard(seed)
  expect_accurate(all, polygons)
}

type Triangle = ((Int, Int), (Int, Int), (Int, Int))

test "so are any triangles and disks at all" (all: List<Circle>, triangles: List<Triangle>) {
  set_time_limit(120s)
  var polygons = List<Polygon>()
  for (a, b, c) in triangles.first_items(3) {
    _ = disks.Plot([a, b, c]) catch _ { continue }
    polygons.push([a, b, c])
  }

  if not polygons.is_empty() { expect_accurate(all.first_items(3), polygons) }
}

test "so is a plot as wide as the Ints, with disks that reach beyond them" {
  (least, most) = (Int.min_value(), Int.max_value())
  expect_accurate(
    circles([(0, 0, most), (most, most, most), (least, 0, 1), (most, -1, 1), (least, least, most)]),
    [box(least, least, most, most), [(least, least), (most, most), (most, most - 1)]],
  )
}

test "so is a frame that's one unit thick" {
  n = each(1 << 20, 1 << 40, 1 << 62)
  expect_accurate(circles([(0, 0, n), (n, n, 3)]), [
    box(-n, -n, n, n),
    box(1 - n, 1 - n, n - 1, n - 1),
  ])
}

test "so is a speck between three sides, whose corners aren't whole" {
  // The cut-outs leave only the ground between three lines that nearly pass through one point.
  n = each(1 << 10, 1 << 30, 1 << 60)
  polygons: List<Polygon> = [
    box(-2, -2, 2, 2),
    [(-n, 1), (n, 0), (0, -n)],
    [(1, n), (0, -n), (n, 0)],
    [(-n, -n + 1), (n + 1, n), (-n, n)],
  ]

  expect 0.0 < plot_of(polygons).area() < F64(n).powi(-2)
  expect_accurate(circles([(0, 0, 1), (n, 0, n)]), polygons)
}

test "a plot's own corners stay exact where a huge rim passes through them" {
  unit = 1 << 59
  coverage = cover_plot([(3 * unit + 1, 4 * unit + 1, 5 * unit)], [box(1, 1, 2, 2)])
  expect coverage.outline()[0].pieces
      .map(piece => (piece.start().x, piece.start().y))
      .sorted_by(point => point)
    == [(1.0, 1.0), (1.0, 2.0), (2.0, 1.0), (2.0, 2.0)]
}

test "a corner where two sides cross is accurate for its own size, even just below 0" {
  n = 1 << 60
  coverage = cover_plot([], [box(-5, 0, 5, 5), [(-1, -n), (0, 1), (9, 1)]])
  xs = coverage.short_outline()[0].pieces.map(piece => piece.start().x)
  expect xs.any(x => is_close(x, -1.0 / F64(n + 1), 3e-16))
}
