// The patches that each minimum keeps, compared with the pieces of ground in the strip model.

import disks
import math { sum_of }
import ../geometry/circle { Circle }
import ../geometry/plots { Polygon, garden, yard }
import ../geometry/samples { crowd }
import ./helpers { cover_moved, is_close, labeled, plot_of, shapes, signed_area }
import ./model

// A patch is left out if this is above 0.
fn beyond_allowance(area: F64, minimum: F64) -> F64 { (minimum - area) - 2e-9 * minimum }

// Returns rising minimums that are just either side of where each patch goes, and not too near
// where any other does.
fn minimums_around(areas: [F64]) -> List<F64> {
  areas
    .flat_map(area => [area + 2e-9 * area - 1e-8, area + 2e-9 * area + 1e-8])
    .filter(minimum => areas.all(area => beyond_allowance(area, minimum).abs() > 1e-9))
    .sorted_by(minimum => minimum)
}

fn expect_true_patches(all: [Circle], polygons: [Polygon]) {
  coverage = disks.cover_plot(labeled(all), plot_of(polygons))
  unit = (1 << 55) + 1
  (large, scale) = (cover_moved(all, polygons, unit), 25.0 * F64(unit) * F64(unit))
  cells = model.cells(all, polygons)
  for depth in 1..=coverage.max_depth() + 1 {
    areas = model.piece_areas(cells.filter(cell => cell.disks.size < depth))
    var before = coverage.short_outline(depth)
    for minimum in minimums_around(areas) {
      loops = coverage.short_outline(depth, minimum)
      kept = areas.filter(area => beyond_allowance(area, minimum) <= 0.0)
      expect loops.count(ring => not ring.is_hole) == kept.size
      expect (sum_of(loops, signed_area) - sum_of(kept, area => area)).abs() < 1e-9
      expect shapes(large.short_outline(depth, minimum * scale)) == shapes(loops)

      left_out = sum_of(areas.filter(area => beyond_allowance(area, minimum) > 0.0), area => area)
      found = coverage.left_out_area(depth, minimum)
      expect (found - left_out).abs() < 1e-9 and (found == 0.0) == (kept.size == areas.size)
      expect (found == coverage.short_area(depth)) == kept.is_empty()
      expect is_close(large.left_out_area(depth, minimum * scale), found * scale, 1e-9)

      // No loop comes back, changes or moves.
      expect loops == before.filter(ring => loops.has(ring))
      before = loops
    }
  }
}

test "a minimum keeps just the patches that reach it, however the plot is scaled" (seed: u64) {
  set_time_limit(120s)
  expect_true_patches(crowd(seed).first_items(each(2, 6)), yard(seed))
}

test "that holds for patches with holes, and patches in holes" (seed: u64) {
  set_time_limit(120s)
  (all, polygons) = garden(seed)
  expect_true_patches(all, polygons)
}
