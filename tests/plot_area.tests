// Small, crowded plots, compared with the model that integrates strip by strip.

import disks
import ../geometry/circle { Circle }
import ../geometry/plots { Polygon, box, yard }
import ../geometry/samples { crowd, rosette }
import ./helpers { labeled, plot_of }
import ./model

// What should be 0 has to be exactly 0.
fn agrees(found: F64?, wanted: F64) -> Bool {
  found is some(area) and (area - wanted).abs() < 1e-9 and (area == 0.0) == (wanted == 0.0)
}

fn expect_true_areas(all: [Circle], polygons: [Polygon]) {
  plot = plot_of(polygons)
  coverage = disks.cover_plot(labeled(all), plot)
  cells = model.cells(all, polygons)
  expect agrees(plot.area(), model.area(cells, 0))
    and coverage.max_depth() == model.max_depth(cells)
  for depth in 1..=coverage.max_depth() + 1 {
    expect agrees(coverage.area(depth), model.area(cells, depth))
    expect agrees(
      coverage.short_area(depth),
      model.area(cells.filter(cell => cell.disks.size < depth), 0),
    )
    for disk in 0..all.size {
      lost = cells.filter(cell => cell.disks.size == depth and cell.disks.has(disk))
      expect agrees(coverage.loss("{disk}", depth), model.area(lost, 0))
    }
  }
}

test "areas and losses count only ground in the plot" (seed: u64) {
  expect_true_areas(crowd(seed), yard(seed))
}

test "that holds with many circles and sides through one point" {
  expect_true_areas(rosette(), [box(-9, -9, 9, 9), box(0, 0, 3, 3), [(0, 0), (-4, -3), (-3, -4)]])
}
