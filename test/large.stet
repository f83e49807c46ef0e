// Runs the built package on large inputs of each kind, checks its answers, and prints the times.

import disks { Disk, Radius }
import math { pi, tau }
import random

fn disk(index: Int, x: Int, y: Int, radius: Radius) -> Disk {
  Disk { label: "{index}", x, y, radius }
}

fn scattered(count: Size, width: Int, largest: Int) -> List<Disk> {
  var rng = random.new(1)
  List.filled_by(count, at => disk(at, rng.below(width), rng.below(width), 1 + rng.below(largest)))
}

// Every rim passes through the centers of its four neighbors, so most crossings are shared.
fn lattice(side: Size) -> List<Disk> {
  List.filled_by(side * side, at => disk(at, at % side * 10, at / side * 10, 10))
}

fn chain(count: Size) -> List<Disk> { List.filled_by(count, at => disk(at, at * 7, at * 9, 10)) }

// The hole is thousands of times as large as the ground around it.
fn ring(count: Size) -> List<Disk> {
  List.filled_by(count, at => {
    angle = tau * F64(at) / F64(count)
    x = (2.0 * F64(count) * angle.cos()).to_int() else panic("it's finite")
    y = (2.0 * F64(count) * angle.sin()).to_int() else panic("it's finite")
    disk(at, x, y, 10)
  })
}

fn concentric(count: Size) -> List<Disk> { List.filled_by(count, at => disk(at, 0, 0, at + 1)) }

// Every rim passes through the origin. With a `miss`, they only come within that much of it.
fn rosette(count: Size, unit: Int, miss: Int) -> List<Disk> {
  List.filled_by(count, at => {
    (m, n) = (at % 32 + 1, at / 32 - 16)
    disk(at, (m * m - n * n) * unit, 2 * m * n * unit, (m * m + n * n) * unit + at % 3 * miss)
  })
}

fn check(name: Str, all: [Disk]) {
  start = Clock.monotonic()
  coverage = disks.cover(all)
  covered = Clock.monotonic()

  // A place that k disks cover is counted at k depths, so the areas add up to those of the disks.
  var areas = 0.0, arcs = 0
  for depth in 1..=coverage.max_depth() {
    areas += coverage.area(depth)
    arcs += coverage.outline(depth).sum(ring => ring.arcs.size)
  }

  wanted = math.sum_of(all, one => pi * F64(one.radius) * F64(one.radius))
  if (areas - wanted).abs() > 1e-9 * wanted {
    panic("{name}: the areas add up to {areas}, not {wanted}")
  }

  outlined = Clock.monotonic()

  // The ground that's covered just once is what the disks' losses share out.
  losses = math.sum_of(all, one => coverage.loss(one.label) else panic("every disk has a loss"))
  once = coverage.area(1) - coverage.area(2)
  if (losses - once).abs() > 1e-9 * coverage.area(1) {
    panic("{name}: the losses add up to {losses}, not {once}")
  }

  times =
    "cover {covered - start}, outlines {outlined - covered}, losses {Clock.monotonic() - outlined}"
  Console.print("{name}: {all.size} disks, {arcs} arcs; {times}")
}

fn main() {
  check("scattered", scattered(200_000, 1_000_000, 2_500))
  check("heaped", scattered(1_000, 1_000, 1_000))
  check("huge", scattered(300, Int.max_value(), Int.max_value()))
  check("lattice", lattice(200))
  check("chain", chain(200_000))
  check("ring", ring(200_000))
  check("concentric", concentric(3_000))
  check("rosette", rosette(500, 1, 0))
  check("near rosette", rosette(200, 1 << 50, 1))
}
