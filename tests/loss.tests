import disks { Coverage }
import math { pi }
import ../geometry/circle { Circle }
import ../geometry/samples { crowd, rosette }
import ./helpers { cover, is_close, labeled }
import ./model

fn loss(coverage: Coverage, disk: Int, depth: Int = 1) -> F64 {
  coverage.loss("{disk}", depth) else panic("every disk has a loss")
}

test "only a disk that was given has a loss" {
  coverage = cover([(0, 0, 2), (1, 1, 0)])
  expect is_close(loss(coverage, 0), 4.0 * pi) and loss(coverage, 1) == 0.0
  expect loss(coverage, 0, Int.max_value()) == 0.0
  expect coverage.loss("2") is none
}

test "a disk inside another is only missed at depth 2" {
  coverage = cover([(0, 0, 5), (each(0, 1, 3), 0, 2)])
  expect is_close(loss(coverage, 0), 21.0 * pi) and loss(coverage, 1) == 0.0
  expect is_close(loss(coverage, 0, 2), 4.0 * pi) and is_close(loss(coverage, 1, 2), 4.0 * pi)
}

test "either of two identical disks can go" {
  coverage = cover([(0, 0, 3), (0, 0, 3)])
  disk = each(0, 1)
  expect loss(coverage, disk) == 0.0 and is_close(loss(coverage, disk, 2), 9.0 * pi)
}

test "a disk that four others only just cover isn't missed" {
  unit = each(1, 1 << 60)
  around = [(unit, 0, unit), (0, unit, unit), (-unit, 0, unit), (0, -unit, unit)]
  expect loss(cover([(0, 0, unit), around[0], around[1], around[2], around[3]]), 0) == 0.0
}

test "a thin ring or crescent isn't lost in the size of its disk" {
  radius = each(1 << 20, 1 << 40, 1 << 62)
  expect is_close(
    loss(cover([(0, 0, radius + 1), (0, 0, radius)]), 0),
    pi * (2.0 * F64(radius) + 1.0),
    1e-9,
  )
  expect is_close(loss(cover([(0, 0, radius), (1, 0, radius)]), 0), 2.0 * F64(radius), 1e-9)
}

fn expect_true_losses(all: [Circle], disk: Int) {
  coverage = disks.cover(labeled(all))
  with_it = model.cells(all)
  without_it = model.cells(all[..disk] + all[disk + 1..])
  for depth in 1..=all.size + 1 {
    expect (
      loss(coverage, disk, depth) - (model.area(with_it, depth) - model.area(without_it, depth))
    ).abs() < 1e-9
    expect loss(coverage, disk, depth) >= 0.0
  }
}

test "a loss is what the model's area shrinks by without the disk" (seed: u64) {
  all = crowd(seed)
  for disk in 0..all.size { expect_true_losses(all, disk) }
}

test "that holds with many circles through one point" {
  expect_true_losses(rosette(), each(0, 5, 13))
}
