// Runs the built package on large inputs of each kind, checks its answers, and prints the times.

import disks { Disk, Radius }
import math { pi, tau }
import ./support/layouts { Scatter, expect_area }

fn disk(index: Int, x: Int, y: Int, radius: Radius) -> Disk {
  Disk { label: "{index}", x, y, radius }
}

// Every rim passes through the centers of its four neighbors, so most crossings are shared.
fn lattice(side: Size) -> List<Disk> {
  List.filled_by(side * side, at => disk(at, at % side * 10, at / side * 10, 10))
}

fn chain(count: Size) -> List<Disk> { List.filled_by(count, at => disk(at, at * 7, at * 9, 10)) }

// The hole is thousands of times as large as the ground around it.
fn ring(count: Size) -> List<Disk> {
  List.filled_by(count, at => {
    angle = tau * F64(at) / F64(count)
    x = (2.0 * F64(count) * angle.cos()).to_int() else panic("it's finite")
    y = (2.0 * F64(count) * angle.sin()).to_int() else panic("it's finite")
    disk(at, x, y, 10)
  })
}

fn concentric(count: Size) -> List<Disk> { List.filled_by(count, at => disk(at, 0, 0, at + 1)) }

// Every rim passes through the origin. With a `miss`, they only come within that much of it.
fn rosette(count: Size, unit: Int, miss: Int) -> List<Disk> {
  List.filled_by(count, at => {
    (m, n) = (at % 32 + 1, at / 32 - 16)
    disk(at, (m * m - n * n) * unit, 2 * m * n * unit, (m * m + n * n) * unit + at % 3 * miss)
  })
}

fn check(name: Str, all: [Disk]) {
  start = Clock.monotonic()
  coverage = disks.cover(all)
  covered = Clock.monotonic()

  // A place that k disks cover is counted at k depths, so the areas add up to those of the disks.
  var areas = 0.0, arcs = 0
  for depth in 1..=coverage.max_depth() {
    areas += coverage.area(depth)
    arcs += coverage.outline(depth).sum(ring => ring.arcs.size)
  }

  wanted = math.sum_of(all, one => pi * F64(one.radius) * F64(one.radius))
  if (areas - wanted).abs() > 1e-9 * wanted {
    panic("{name}: the areas add up to {areas}, not {wanted}")
  }

  outlined = Clock.monotonic()

  // The ground that's covered just once is what the disks' losses share out.
  losses = math.sum_of(all, one => coverage.loss(one.label) else panic("every disk has a loss"))
  once = coverage.area(1) - coverage.area(2)
  if (losses - once).abs() > 1e-9 * coverage.area(1) {
    panic("{name}: the losses add up to {losses}, not {once}")
  }

  times =
    "cover {covered - start}, outlines {outlined - covered}, losses {Clock.monotonic() - outlined}"
  Console.print("{name}: {all.size} disks, {arcs} arcs; {times}")
}

// Totals can balance with the wrong loops or losses, so this layout has its answers worked out by
// hand. Each disk overlaps only the four beside it, which leaves a hole in every square.
fn check_net(side: Size) {
  all = List.filled_by(side * side, at => disk(at, at % side * 8, at / side * 8, 5))
  coverage = disks.cover(all)
  (whole, lens) = (25.0 * pi, 50.0 * F64(3).atan2(4.0) - 24.0)
  lenses = 2 * side * (side - 1)
  expect_area("the union", coverage.area(), F64(all.size) * whole - F64(lenses) * lens)
  expect_area("depth 2", coverage.area(2), F64(lenses) * lens)

  loops = coverage.outline()
  holes = loops.filter(ring => ring.is_hole)
  if loops.size != holes.size + 1 or holes.size != (side - 1) * (side - 1) {
    panic("net: {holes.size} of the {loops.size} loops are holes")
  }

  if coverage.max_depth() != 2 or coverage.outline(2).size != lenses {
    panic("net: the ground that's deeper than 1 isn't just the lenses")
  }

  for hole in holes { expect_area("a hole", hole.area, 64.0 - whole + 2.0 * lens) }
  for one in all {
    neighbors = 4 - [one.x, one.y].count(at => at == 0 or at == 8 * (side - 1))
    lost = coverage.loss(one.label) else panic("every disk has a loss")
    expect_area("a loss", lost, whole - F64(neighbors) * lens)
  }
}

fn main() {
  check_net(400)
  check("scattered", Scatter { count: 200_000, width: 1_000_000, largest: 2_500 }.to_disks())
  check("heaped", Scatter { count: 1_000, width: 1_000, largest: 1_000 }.to_disks())
  check("huge", Scatter { count: 300, width: Int.max_value(), largest: Int.max_value() }.to_disks())
  check("lattice", lattice(200))
  check("chain", chain(200_000))
  check("ring", ring(200_000))
  check("concentric", concentric(3_000))
  check("rosette", rosette(500, 1, 0))
  check("near rosette", rosette(200, 1 << 50, 1))
}
