// Coverage of a plot, which is the ground inside a fence and outside any cut-outs.

part of disks

// The (x, y) of each corner, going around either way. It may be concave.
pub type Polygon = List<(Int, Int)>

// Names a polygon that has fewer than three different corners, or whose sides meet anywhere but
// where one ends and the next begins. A cut-out is named by its index, which counts from 0.
pub type FaultyPolygon = fence | cut_out(Int)

FaultyPolygon is Shown {
  fn text(self) -> Text {
    name = match self {
      :fence => "the fence"
      :cut_out(index) => "the cut-out at index {index}"
    }

    "{name} has fewer than three different corners, or sides that cross, overlap or touch"
  }
}

pub type Plot { land: Land, whole_area: F64 } where whole_area >= 0.0

// Cut-outs may touch or overlap each other and the fence. They don't block spray.
pub fn Plot.new(fence: Polygon, cut_outs: [Polygon] = []) -> Plot fails FaultyPolygon {
  outer = sides_of(fence) else fail FaultyPolygon.fence
  var inner = List<List<Side>>()
  for index, cut_out in cut_outs {
    inner.push(sides_of(cut_out) else fail FaultyPolygon.cut_out(index))
  }

  land = Land(outer, inner)
  bare = Arrangement([], land)
  Plot {
    land,
    whole_area: area.enclosed(bare, bare.border_dividers.map(divider => divider.edge)).area,
  }
}

fn sides_of(corners: Polygon) -> List<Side>? {
  polygon.sides_of(corners.map(((x, y)) => Corner { x, y }))
}

pub fn Plot.area(self) -> F64 { @whole_area }

// What a set of disks covers of a plot, and what they leave short. `cover_plot` makes one.
pub type PlotCoverage {
  covered: Coverage,
  whole_area: F64,
  // These have an item for each depth from 1 up, and a last one for the whole plot.
  short_boundaries: List<List<Boundary>>,
  short_areas: List<F64>,
}
  claim @short_areas.size == @covered.max_depth() + 1 and rises_to(@short_areas, @whole_area)

// The areas are never negative, never shrink, and end at the whole.
spec fn rises_to(areas: [F64], whole: F64) -> Bool {
  areas.size > 0 and identical(areas[areas.size - 1], whole) and every deep in 0..areas.size {
    areas[deep] >= 0.0 and every shallow in 0..deep { areas[shallow] <= areas[deep] }
  }
}

// Works out what the disks cover of a plot. Each needs a label of its own, and may lie anywhere.
pub fn cover_plot(disks: [Disk], plot: Plot) -> PlotCoverage fails DuplicateLabel {
  claim succeeds == has_distinct_labels(disks)
  claim if succeeds { result.whole_area == plot.area() }

  covered = cover_land(disks, plot.land)
  layers = cycles.short_edges_by_depth(covered.arrangement)
  (short_boundaries, measured) = trace_and_measure(covered.arrangement, layers)
  for layer, short in measured {
    gap = covered.area(layer + 1) + short - plot.area()
    if not gap.abs() <= 3.0 * area.tolerance * plot.area() {
      panic("each bit of a plot is either covered or short")
    }
  }

  deepest = covered.max_depth()
  fully_covered = layers[..deepest].partition_point(layer => layer.is_empty())
  short_areas = short_in_depth_order(measured[..deepest], fully_covered, plot.area())
  PlotCoverage { covered, whole_area: plot.area(), short_boundaries, short_areas }
}

// Does for short areas what `in_depth_order` does for covered ones, and adds the whole plot's after
// them. The first `fully_covered` depths have no short ground.
fn short_in_depth_order(measured: [F64], fully_covered: Size, whole: F64) -> List<F64> {
  require fully_covered <= measured.size, whole >= 0.0

  claim result.size == measured.size + 1 and rises_to(result, whole)

  // Short ground grows with depth, so it's in the order of covered ground when it's read backward.
  var areas = List.filled(fully_covered, 0.0)
  for area in reverse in_depth_order(measured[fully_covered..].reversed()) {
    areas.push(min(area, whole))  // Rounding mustn't take a part above the whole.
  }

  areas.push(whole)
  areas
}

// Returns a depth's index in the lists of short ground. The last is for any beyond the deepest.
fn PlotCoverage.layer_at(self, depth: Depth) -> Int { min(depth - 1, @max_depth()) }

// Returns the most disks that cover any patch of the plot.
pub fn PlotCoverage.max_depth(self) -> Size { @covered.max_depth() }

// Returns the area of the plot that's covered by at least `depth` disks.
pub fn PlotCoverage.area(self, depth: Depth = 1) -> F64 {
  // Rounding mustn't take a part above the whole, or leave the whole looking like a part.
  if @short_area(depth) == 0.0 { @whole_area } else { min(@covered.area(depth), @whole_area) }
}

// Returns the area of the plot that's covered by fewer than `depth` disks. At depth 1 that's the
// dry ground.
pub fn PlotCoverage.short_area(self, depth: Depth = 1) -> F64 { @short_areas[@layer_at(depth)] }

// Returns how much `area(depth)` would shrink if this disk alone were removed, or none if no disk
// has the label.
pub fn PlotCoverage.loss(self, label: Str, depth: Depth = 1) -> F64? { @covered.loss(label, depth) }

pub proof fn covered_area_never_grows(coverage: PlotCoverage, shallow: Depth, deep: Depth) {
  require shallow <= deep

  claim coverage.whole_area >= coverage.area(shallow) >= coverage.area(deep) >= 0.0
}

pub proof fn short_area_never_shrinks(coverage: PlotCoverage, shallow: Depth, deep: Depth) {
  require shallow <= deep

  claim 0.0 <= coverage.short_area(shallow) <= coverage.short_area(deep) <= coverage.whole_area
}

pub proof fn all_is_short_beyond_the_deepest(coverage: PlotCoverage, depth: Depth) {
  require depth > coverage.max_depth()

  claim coverage.area(depth) == 0.0 and coverage.short_area(depth) == coverage.whole_area
}
