// Coverage of a plot, which is the ground inside a fence and outside any cut-outs.

part of disks

// The (x, y) of each corner, going around either way. It may be concave.
pub type Polygon = List<(Int, Int)>

// Names a polygon that has fewer than three different corners, or whose sides meet anywhere but
// where one ends and the next begins. A cut-out is named by its index, which counts from 0.
pub type FaultyPolygon = fence | cut_out(Int)

FaultyPolygon is Shown {
  fn text(self) -> Text {
    name = match self {
      :fence => "the fence"
      :cut_out(index) => "the cut-out at index {index}"
    }

    "{name} has fewer than three different corners, or sides that cross, overlap or touch"
  }
}

pub type Plot { land: Land, whole_area: F64 }

// Cut-outs may touch or overlap each other and the fence. They don't block spray.
pub fn Plot.new(fence: Polygon, cut_outs: [Polygon] = []) -> Plot fails FaultyPolygon {
  outer = sides_of(fence) else fail FaultyPolygon.fence
  var inner = List<List<Side>>()
  for index, cut_out in cut_outs {
    inner.push(sides_of(cut_out) else fail FaultyPolygon.cut_out(index))
  }

  land = Land(outer, inner)
  bare = Arrangement([], land)
  Plot { land, whole_area: area.enclosed(bare, List.filled_by(bare.edges.size, edge => edge)).area }
}

fn sides_of(corners: Polygon) -> List<Side>? {
  polygon.sides_of(corners.map(((x, y)) => Corner { x, y }))
}

pub fn Plot.area(self) -> F64 { @whole_area }

// What a set of disks covers of a plot. `cover_plot` makes one.
pub type PlotCoverage { covered: Coverage }

// Works out what the disks cover of a plot. Each needs a label of its own, and may lie anywhere.
pub fn cover_plot(disks: [Disk], plot: Plot) -> PlotCoverage fails DuplicateLabel {
  claim succeeds == has_distinct_labels(disks)

  PlotCoverage { covered: cover_land(disks, plot.land) }
}

// Returns the most disks that cover any patch of the plot.
pub fn PlotCoverage.max_depth(self) -> Size { @covered.max_depth() }

// Returns the area of the plot that's covered by at least `depth` disks.
pub fn PlotCoverage.area(self, depth: Depth = 1) -> F64 { @covered.area(depth) }

// Returns how much `area(depth)` would shrink if this disk alone were removed, or none if no disk
// has the label.
pub fn PlotCoverage.loss(self, label: Str, depth: Depth = 1) -> F64? { @covered.loss(label, depth) }
