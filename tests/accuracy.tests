// Disks of any size, compared with the fine model. Each answer has to be right to a billionth of
// itself, so what should be 0 has to be exactly 0.

import disks
import ../geometry/circle { Circle }
import ../geometry/samples { awkward, circles, crowd, frame, near_misses }
import ./fine_model
import ./helpers { is_close, labeled }
import ./model

test "the two models agree on small disks" (seed: u64) {
  all = crowd(seed).first_items(5)
  (pieces, cells) = (fine_model.pieces(all), model.cells(all))
  for depth in 1..=all.size {
    expect (fine_model.area(pieces, depth) - model.area(cells, depth)).abs() < 1e-9
  }
}

fn expect_accurate(all: [Circle]) {
  coverage = disks.cover(labeled(all))
  pieces = fine_model.pieces(all)
  for depth in 1..=all.size + 1 {
    area = fine_model.area(pieces, depth)
    expect is_close(coverage.area(depth), area, 1e-9)
    expect (depth <= coverage.max_depth()) == (area > 0.0)
    for disk in 0..all.size {
      loss = coverage.loss("{disk}", depth) else panic("every disk has a loss")
      expect is_close(loss, fine_model.loss(pieces, disk, depth), 1e-9)
    }
  }
}

test "any disks at all are measured to a billionth" (all: List<Circle>) {
  expect_accurate(all.first_items(6))
}

test "so are disks of all sizes that nearly share a point" (seed: u64) {
  expect_accurate(near_misses(seed))
}

test "so are disks that nearly coincide, or cross at tiny angles" (seed: u64) {
  expect_accurate(awkward(seed))
}

test "so is a loss whose pieces are far apart for their size" {
  expect_accurate(circles([
    (0, -13168, 13168),
    (-5139, 0, 5136),
    (17592186044416, 13194139533312, 21990232555523),
    (26388279066624, -35184372088832, 43980465111041),
  ]))
}

test "so is a speck that takes the finest precision" {
  // The first two rims cross at a tiny angle, at about (2 / r, -1 / r²). The third passes just
  // above that point, which leaves a triangle of area 1 / 3r⁵, down to 2^-317. The copies and the
  // last disk make that the only ground in the third disk that's covered exactly twice.
  r = each(1 << 20, 1 << 40, Int.max_value() - 3)
  first = (r / 4, -1, r / 4)
  last = (0, -5, 2)
  all = circles([first, (r, 2, r), (0, -3, 3), first, last, last])
  expect is_close(disks.cover(labeled(all)).loss("2", 2) else 0.0, F64(r).powi(-5) / 3.0, 1e-9)
  expect_accurate(all)
}

test "so is a thin frame, whose hole is nearly as large as its outside" {
  (reach, gap) = each((5, 1), (256, 1), (1 << 20, 1000))
  all = frame(each(10, 15, 20, 25, 28, 31), reach, gap)
  expect_accurate(all)
}
