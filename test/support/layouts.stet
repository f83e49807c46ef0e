// Large layouts, and a way to compare their times, for the scripts to share.

import disks { Disk, Plot, PlotCoverage, PlotLoop, Polygon }
import random { Rng }

// Each disk is (x, y, radius). The first polygon is the fence.
pub data Layout { triples: List<(Int, Int, Int)>, polygons: List<Polygon> }

pub fn box(left: Int, bottom: Int, right: Int, top: Int) -> Polygon {
  [(left, bottom), (right, bottom), (right, top), (left, top)]
}

// Returns the whole point that's nearest to this distance from the origin, at this angle.
pub fn polar(distance: Int, angle: F64) -> (Int, Int) {
  parts = [angle.cos(), angle.sin()].map(part => {
    (F64(distance) * part).round().to_int() else panic("it's finite")
  })

  (parts[0], parts[1])
}

// Labels each (x, y, radius) with its index.
fn labeled(triples: [(Int, Int, Int)]) -> List<Disk> {
  List.filled_by(triples.size, at => {
    (x, y, radius) = triples[at]
    Disk { label: "{at}", x, y, radius }
  })
}

// Disks whose centers are spread evenly over a square from (low, low), with radii from `smallest`
// to `largest`.
pub data Scatter { count: Size, low: Int = 0, width: Int, smallest: Int = 1, largest: Int }

pub fn Scatter.draw(self, edit rng: Rng) -> List<(Int, Int, Int)> {
  List.filled_by(@count, _ => {
    (x, y) = (@low + rng.below(@width), @low + rng.below(@width))
    extra = if @largest == @smallest { 0 } else { rng.below(@largest - @smallest + 1) }
    (x, y, @smallest + extra)
  })
}

// Draws the same disks every time.
pub fn Scatter.to_disks(self) -> List<Disk> {
  var rng = random.new(1)
  labeled(@draw(edit rng))
}

// Swaps x and y throughout.
pub fn Layout.swapped(self) -> Layout {
  Layout {
    triples: @triples.map(((x, y, radius)) => (y, x, radius)),
    polygons: @polygons.map(polygon => polygon.map(((x, y)) => (y, x))),
  }
}

// Turns the layout until its x axis heads along (a, b), and enlarges it by that step's length.
pub fn Layout.turned(self, a: Int, b: Int) -> Layout {
  length = (a * a + b * b).isqrt()
  if length * length != a * a + b * b { panic("the step's length is a whole number") }
  Layout {
    triples: @triples.map(((x, y, radius)) => (a * x - b * y, b * x + a * y, length * radius)),
    polygons: @polygons.map(polygon => polygon.map(((x, y)) => (a * x - b * y, b * x + a * y))),
  }
}

// A layout's coverage, and how long it took to make the plot and cover it.
pub data Trial { coverage: PlotCoverage, plot_area: F64, time: Duration }

pub fn Layout.cover(self) -> Trial {
  all = labeled(@triples)
  start = Clock.monotonic()
  plot = Plot(@polygons[0], @polygons[1..])
  coverage = disks.cover_plot(all, plot)
  Trial { coverage, plot_area: plot.area(), time: Clock.monotonic() - start }
}

// What a minimum keeps and leaves out of the dry ground, and how long it took to get both.
pub data Sifting { kept: List<PlotLoop>, left_out: F64, time: Duration }

pub fn Trial.sift(self, minimum: F64) -> Sifting {
  start = Clock.monotonic()
  (kept, left_out) = (@coverage.short_outline(1, minimum), @coverage.left_out_area(1, minimum))
  Sifting { kept, left_out, time: Clock.monotonic() - start }
}

// Machines differ, so a time is only compared with that of a job that should take about as long.
// The margin is for a busy machine.
pub fn expect_time(name: Str, found: Duration, fair: Duration) {
  Console.print("{name}: {found}, against {fair}")
  if found > fair * 5 + 500ms { panic("{name}: it took {found}, against {fair}") }
}

pub fn expect_area(name: Str, found: F64, wanted: F64, tolerance: F64 = 1e-9) {
  if not (found - wanted).abs() <= tolerance * wanted {
    panic("{name}: an area is {found}, not {wanted}")
  }
}

pub fn expect_count(name: Str, found: Int, wanted: Int) {
  if found != wanted { panic("{name}: a count is {found}, not {wanted}") }
}
