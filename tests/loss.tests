import disks { Coverage }
import math { pi }
import ../geometry/circle { Circle }
import ../geometry/plots { box }
import ../geometry/samples { crowd, rosette }
import ./helpers { cover, cover_plot, is_close, labeled, rounds_to }
import ./model

fn loss(coverage: Coverage, disk: Int, depth: Int = 1) -> F64 {
  coverage.loss("{disk}", depth) else panic("every disk has a loss")
}

test "only a disk that was given has a loss" {
  coverage = cover([(0, 0, 2), (1, 1, 0)])
  expect is_close(loss(coverage, 0), 4.0 * pi) and loss(coverage, 1) == 0.0
  expect loss(coverage, 0, Int.max_value()) == 0.0
  expect coverage.loss("2") is none
}

test "a disk inside another is only missed at depth 2" {
  coverage = cover([(0, 0, 5), (each(0, 1, 3), 0, 2)])
  expect is_close(loss(coverage, 0), 21.0 * pi) and loss(coverage, 1) == 0.0
  expect is_close(loss(coverage, 0, 2), 4.0 * pi) and is_close(loss(coverage, 1, 2), 4.0 * pi)
}

test "either of two identical disks can go" {
  coverage = cover([(0, 0, 3), (0, 0, 3)])
  disk = each(0, 1)
  expect loss(coverage, disk) == 0.0 and is_close(loss(coverage, disk, 2), 9.0 * pi)
}

test "a disk that four others only just cover isn't missed" {
  unit = each(1, 1 << 60)
  around = [(unit, 0, unit), (0, unit, unit), (-unit, 0, unit), (0, -unit, unit)]
  expect loss(cover([(0, 0, unit), around[0], around[1], around[2], around[3]]), 0) == 0.0
}

test "a thin ring or crescent isn't lost in the size of its disk" {
  radius = each(1 << 20, 1 << 40, 1 << 62)
  expect is_close(
    loss(cover([(0, 0, radius + 1), (0, 0, radius)]), 0),
    pi * (2.0 * F64(radius) + 1.0),
    1e-9,
  )
  expect is_close(loss(cover([(0, 0, radius), (1, 0, radius)]), 0), 2.0 * F64(radius), 1e-9)
}

test "copies that another disk crosses" {
  coverage = cover([(0, 0, 13), (0, 0, 13), (10, 0, 13)])
  either = each("0", "1")
  expect coverage.loss(either) == 0.0 and rounds_to(coverage.loss("2"), "253.439398")
  expect rounds_to(coverage.loss(either, 2), "253.439398") and coverage.loss("2", 2) == 0.0
  for label in [either, "2"] { expect rounds_to(coverage.loss(label, 3), "277.489760") }
}

test "three nested disks" {
  coverage = cover([(0, 0, 10), (1, 0, 5), (2, 0, 2)])
  expect rounds_to(coverage.loss("0"), "235.619449")
  expect coverage.loss("1") == 0.0 and coverage.loss("2") == 0.0
  for label in ["0", "1"] { expect rounds_to(coverage.loss(label, 2), "65.973446") }
  expect coverage.loss("2", 2) == 0.0
  for label in ["0", "1", "2"] {
    expect rounds_to(coverage.loss(label, 3), "12.566371") and coverage.loss(label, 4) == 0.0
  }
}

test "a small disk on a shared rim" {
  coverage = cover([(0, 0, 1_000_000), (0, 0, 1_000_000), (1_000_000, 0, 500)])
  expect loss(coverage, 0) == 0.0 and loss(coverage, 1) == 0.0
  expect loss(coverage, 2).to_fixed(2) == "392740.75"
  for disk in 0..3 { expect loss(coverage, disk, 3).to_fixed(2) == "392657.42" }
}

test "a cut-out under two disks" {
  coverage = cover_plot([(0, 0, 5), (0, 0, 3)], [box(-10, -10, 10, 10), box(-1, -1, 1, 1)])
  expect rounds_to(coverage.loss("0"), "50.265482") and coverage.loss("1") == 0.0
  for label in ["0", "1"] { expect rounds_to(coverage.loss(label, 2), "24.274334") }
}

test "a row along the fence" {
  coverage = cover_plot([(5, 0, 5), (13, 0, 5), (21, 0, 5)], [box(0, 0, 26, 10)])
  end = each("0", "2")
  expect rounds_to(coverage.loss(end), "35.182380") and rounds_to(coverage.loss("1"), "31.094853")
  expect rounds_to(coverage.loss(end, 2), "4.087528")
  expect rounds_to(coverage.loss("1", 2), "8.175055")
}

fn expect_true_losses(all: [Circle], disk: Int) {
  coverage = disks.cover(labeled(all))
  with_it = model.cells(all)
  without_it = model.cells(all[..disk] + all[disk + 1..])
  for depth in 1..=all.size + 1 {
    expect (
      loss(coverage, disk, depth) - (model.area(with_it, depth) - model.area(without_it, depth))
    ).abs() < 1e-9
    expect loss(coverage, disk, depth) >= 0.0
  }
}

test "a loss is what the model's area shrinks by without the disk" (seed: u64) {
  all = crowd(seed)
  for disk in 0..all.size { expect_true_losses(all, disk) }
}

test "that holds with many circles through one point" {
  expect_true_losses(rosette(), each(0, 5, 13))
}
