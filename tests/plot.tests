// The plots that were given with the request for them, and a few others with known answers.

import disks { Disk, DuplicateLabel, FaultyPolygon, Plot, PlotCoverage }
import math { pi, tau }
import ../geometry/plots { box }
import ./helpers { cover_plot, is_close, shapes }

// Says whether a number rounds to these six decimals.
fn rounds_to(found: F64?, wanted: Str) -> Bool { found.map(n => n.to_fixed(6)) == wanted }

test "twelve sprinklers that stand head to head" {
  lawn = box(0, 0, 15, 10)
  coverage = cover_plot(List.filled_by(12, at => (at % 4 * 5, at / 4 * 5, 5)), [lawn])
  expect Plot(lawn).area() == 150.0 and coverage.max_depth() == 4
  expect is_close(coverage.area(1), 150.0) and is_close(coverage.area(2), 150.0)
  expect rounds_to(coverage.area(3), "123.966886") and coverage.area(5) == 0.0
  expect shapes(coverage.outline(1)) == ["////"] and shapes(coverage.outline(2)) == ["////"]
  expect coverage.outline(3).map(ring => ring.is_hole) == List.filled(6, false)
  for disk in 0..12 { expect coverage.loss("{disk}") == 0.0 }
  expect rounds_to(coverage.loss("0", 2), "2.169426")
    and rounds_to(coverage.loss("5", 2), "8.677705")
}

test "a disk that touches three sides" {
  coverage = cover_plot([(3, 3, 3)], [[(0, 0), (12, 0), (0, 9)]])
  expect is_close(coverage.area(), 9.0 * pi) and shapes(coverage.outline()) == ["0"]
  expect coverage.outline()[0].pieces[0] is :arc(arc, _)
    and arc.start_angle == 0.0
    and arc.sweep == tau
}

test "a rim through the corners" {
  coverage = cover_plot([(0, 0, 5)], [box(-3, -4, 3, 4)])
  expect coverage.area() == 48.0 and coverage.loss("0") == 48.0
  expect shapes(coverage.outline()) == ["////"]
}

test "a house" {
  (fence, house) = (box(0, 0, 20, 20), box(8, 8, 12, 12))
  coverage = cover_plot([(10, 10, 5)], [fence, house])
  expect Plot(fence, [house]).area() == 384.0 and is_close(coverage.area(), 25.0 * pi - 16.0)
  expect shapes(coverage.outline()) == ["!////", "0"]
}

test "a house and a drive" {
  (fence, house, drive) = (box(0, 0, 20, 20), box(8, 8, 12, 12), box(9, -3, 11, 9))
  coverage = cover_plot([(10, 10, 5)], [fence, house, drive])
  expect Plot(fence, [house, drive]).area() == 368.0 and rounds_to(coverage.area(), "56.606889")
  expect shapes(coverage.outline()) == ["///////0"]
}

test "disks off the plot" {
  coverage = cover_plot([(-5, 5, 5), (-5, 5, 5), (0, 0, 4)], [box(0, 0, 10, 10)])
  expect is_close(coverage.area(), 4.0 * pi) and coverage.max_depth() == 1
  expect shapes(coverage.outline()) == ["//2"]
  expect coverage.loss("0") == 0.0 and coverage.loss("1") == 0.0
  expect is_close(coverage.loss("2") else 0.0, 4.0 * pi) and coverage.loss("3") is none
}

const bare_fence: List<(Int, Int)> = [(0, 0), (0, 4), (4, 4), (4, 0), (2, 0), (0, 0)]

test "no disks" {
  coverage = cover_plot([], [bare_fence])
  expect coverage.max_depth() == 0 and coverage.area() == 0.0 and Plot(bare_fence).area() == 16.0
}

test "no disks, and a cut-out that reaches over the fence" {
  cut_out = [(3, -1), (6, -1), (6, 5), (5, 5)]
  expect is_close(Plot(bare_fence, [cut_out]).area(), 46.0 / 3.0)
}

test "a cut-out that leaves no plot" {
  coverage = cover_plot([(2, 2, 1), (4, 4, 9)][..each(0, 2)], [bare_fence, box(0, 0, 4, 4)])
  expect Plot(bare_fence, [box(0, 0, 4, 4)]).area() == 0.0
  expect coverage.max_depth() == 0 and coverage.area() == 0.0 and coverage.outline() == []
}

test "a refusal names the fence if it's faulty, and otherwise the first faulty cut-out" {
  flat = [(1, 1), (2, 2), (3, 3)]
  expect Plot([(0, 0), (4, 4), (4, 0), (0, 4)]) fails :fence
  expect Plot([(0, 0), (4, 0), (4, 4), (2, 0), (0, 4)]) fails :fence
  expect Plot(box(0, 0, 9, 9), [box(5, 5, 6, 6), flat]) fails :cut_out(1)
  expect Plot(box(20, 20, 29, 29), [flat, []]) fails :cut_out(0)
  expect Plot([], [flat]) fails :fence
  expect "{FaultyPolygon.fence}".starts_with("the fence has fewer than three different corners")
  expect "{FaultyPolygon.cut_out(1)}".starts_with("the cut-out at index 1 has")
}

test "a repeated label is refused, even off the plot" {
  far = Disk { label: "far", x: 99, y: 99, radius: 1 }
  expect disks.cover_plot([far, far], Plot(box(0, 0, 9, 9))) fails DuplicateLabel { label: "far" }
}
