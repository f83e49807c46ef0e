// Runs the built package on large plots of each kind, checks its answers, and prints the times.

import disks { Disk, Plot, PlotCoverage, PlotLoop, Polygon }
import math { pi, sum_of, tau }
import random
import ./support/layouts { Scatter, box, expect_area }

// The fences here reach this far from the origin, in some unit.
const reach = 500_000

// Returns disks all over the square that the fences reach across.
fn sprinklers(count: Size, largest: Int, unit: Int = 1) -> List<Disk> {
  Scatter { count, low: -reach * unit, width: 2 * reach * unit, largest: largest * unit }.to_disks()
}

fn sheds(unit: Int = 1) -> List<Polygon> {
  sprinklers(1_000, 5_000, unit).map(shed => {
    (x, y, size) = (shed.y, shed.x, shed.radius)
    [(x, y), (x + 2 * size, y + size), (x + size, y + 3 * size), (x - size, y + 2 * size)]
  })
}

// Returns 500 moats, one inside another, that go around all the disks. Each is two cut-outs.
fn moats() -> List<Polygon> {
  List.filled_by(500, at => reach + 1_000 + 10 * at).flat_map(n => {
    half: Polygon = [(-n - 1, -n - 1), (n + 1, -n - 1), (n + 1, n + 1), (n, n), (n, -n), (-n, -n)]
    [half, half.map(((x, y)) => (-x, -y))]
  })
}

// A round fence of 10,000 corners, each of which is drawn in by up to `roughness` of the way.
fn surveyed(roughness: F64, unit: Int = 1) -> Polygon {
  var rng = random.new(2)
  List.filled_by(10_000, at => {
    (angle, length) =
      (tau * F64(at) / 10_000.0, F64(reach * unit) * (1.0 - roughness * rng.float()))
    x = (length * angle.cos()).to_int() else panic("it's finite")
    y = (length * angle.sin()).to_int() else panic("it's finite")
    (x, y)
  })
}

// A fence of 5,000 teeth that each run right across it, leaning by `lean`.
fn comb(lean: Int) -> Polygon {
  teeth = List.filled_by(9_999, at => {
    if at % 2 == 0 { (at * 100 - reach + lean, reach) } else { (at * 100 - reach, -reach) }
  })

  teeth + [(reach, -reach - 1), (-reach, -reach - 1)]
}

fn check(name: Str, all: [Disk], fence: Polygon, cut_outs: [Polygon]) {
  start = Clock.monotonic()
  plot = Plot(fence, cut_outs)
  plotted = Clock.monotonic()
  coverage = disks.cover_plot(all, plot)
  covered = Clock.monotonic()

  var pieces = 0
  for depth in 1..=coverage.max_depth() + 1 {
    loops = coverage.outline(depth) + coverage.short_outline(depth)
    pieces += loops.sum(ring => ring.pieces.size)
    expect_area(name, coverage.area(depth) + coverage.short_area(depth), plot.area())
    expect_area(name, area_of(loops), plot.area())
  }

  outlined = Clock.monotonic()

  // The ground that's covered just once is what the disks' losses share out.
  losses = sum_of(all, one => coverage.loss(one.label) else panic("every disk has a loss"))
  expect_area(name, losses + coverage.area(2), coverage.area(1))

  times = "plot {plotted - start}, cover {covered - plotted}, outlines {outlined - covered}"
  Console.print(
    "{name}: {all.size} disks, {pieces} pieces; {times}, losses {Clock.monotonic() - outlined}"
  )

  check_minimums(name, coverage)
}

fn area_of(loops: [PlotLoop]) -> F64 {
  sum_of(loops, ring => if ring.is_hole { -ring.area } else { ring.area })
}

// Tries a minimum that keeps most patches, and one that keeps few, at depths from first to last.
fn check_minimums(name: Str, coverage: PlotCoverage) {
  var slowest = 0s
  for depth in [1, coverage.max_depth() / 2 + 1, coverage.max_depth() + 1] {
    short = coverage.short_area(depth)
    for minimum in [1e-8 * short, 1e-3 * short] {
      start = Clock.monotonic()
      kept = coverage.short_outline(depth, minimum)
      slowest = max(slowest, Clock.monotonic() - start)
      expect_area(name, area_of(kept) + coverage.left_out_area(depth, minimum), short)
      if kept.any(ring => not ring.is_hole and minimum - ring.area > 2e-9 * minimum) {
        panic("{name}: a patch under {minimum} was kept")
      }
    }
  }

  Console.print("{name}: the slowest outline with a minimum took {slowest}")
}

// Totals can balance with holes in the wrong patches too. So here paths cut a lawn into 1,000
// strips of one size, and each has a different number of holes, from 1 to 1,000.
fn check_strips() {
  strips = 1_000
  var all = List<Disk>()
  for strip in 0..strips {
    for at in 0..=strip {
      all.push(Disk { label: "{all.size}", x: 6 * strip + 3, y: 4 * at + 2, radius: 1 })
    }
  }

  paths = List.filled_by(strips, strip => box(6 * strip, 0, 6 * strip + 1, 4 * strips))
  coverage = disks.cover_plot(all, Plot(box(0, 0, 6 * strips, 4 * strips), paths))
  whole = F64(5 * 4 * strips)
  minimum = whole - 400.5 * pi
  kept = coverage.short_outline(1, minimum)
  if kept.size != 400 + 400 * 401 / 2 or kept.any(ring => ring.pieces[0].start().x > 2_400.0) {
    panic("strips: the {kept.size} loops aren't those of the first 400 strips")
  }

  lost = 600.0 * whole - F64(all.size - 400 * 401 / 2) * pi
  expect_area("strips", coverage.left_out_area(1, minimum), lost)
}

// Totals can balance with the wrong loops, so this lawn has its answers worked out by hand.
// Sprinklers stand head to head at the corners of its squares, and 1,000 of the squares are cut
// out.
fn check_head_to_head() {
  side = 320
  all = List.filled_by((side + 1) * (side + 1), at => {
    Disk { label: "{at}", x: at % (side + 1) * 10, y: at / (side + 1) * 10, radius: 10 }
  })

  end = side * 10
  fence = List.filled_by(end, at => (at, 0))
    + List.filled_by(end, at => (end, at))
    + List.filled_by(end, at => (end - at, end))
    + List.filled_by(end, at => (0, end - at))
  cut_outs = List.filled_by(1_000, at => {
    (x, y) = (at % 40 * 70 + 10, at / 40 * 70 + 10)
    box(x, y, x + 10, y + 10)
  })

  coverage = disks.cover_plot(all, Plot(fence, cut_outs))
  squares = side * side - cut_outs.size
  expect_area("depth 2", coverage.area(2), 100.0 * F64(squares))
  expect_area("depth 4", coverage.area(4), 100.0 * (1.0 - F64(3).sqrt() + pi / 3.0) * F64(squares))

  // Along each side of a square, there's a sliver that only two sprinklers reach.
  sliver = 100.0 * (1.0 - F64(3).sqrt() / 4.0 - pi / 6.0)
  expect_area("short of 3", coverage.short_area(3), 4.0 * sliver * F64(squares))
  slivers = coverage.short_outline(3)
  alone = slivers.filter(ring => ring.pieces.size == 3)
  for ring in slivers {
    expect_area("a sliver", ring.area, if ring.pieces.size == 3 { sliver } else { 2.0 * sliver })
  }

  if slivers.size != 2 * side * (side + 1) or alone.size != 4 * (side + cut_outs.size) {
    panic("head to head: {alone.size} of the {slivers.size} slivers lie along a side")
  }

  expect_area("lone slivers", coverage.left_out_area(3, 1.5 * sliver), sliver * F64(alone.size))
  if coverage.short_outline(3, 1.5 * sliver) != slivers.filter(ring => ring.pieces.size != 3) {
    panic("head to head: the minimum doesn't keep just the double slivers")
  }

  loops = coverage.outline(2)
  if loops.size != 1 + cut_outs.size or loops.any(ring => ring.pieces.size != 4) {
    panic("head to head: the ground that's covered twice isn't just the plot")
  }
}

fn main() {
  check_head_to_head()
  check_strips()
  check("surveyed", sprinklers(100_000, 3_500), surveyed(0.02), sheds())
  check("huge", sprinklers(100_000, 3_500, 1 << 42), surveyed(0.02, 1 << 42), sheds(1 << 42))
  check("spiky", sprinklers(100_000, 100), surveyed(0.9), sheds())
  check(
    "moated",
    sprinklers(100_000, 100),
    box(-2 * reach, -2 * reach, 2 * reach, 2 * reach),
    moats(),
  )
  check("heaped", sprinklers(300, 2 * reach), surveyed(0.02), sheds())
  check("comb", sprinklers(100_000, 100), comb(0), sheds())
  check("leaning comb", sprinklers(100_000, 100), comb(reach), sheds())
}
