// Small plots with known answers: their areas, loops and losses, and which polygons are refused.

import disks { Disk, DuplicateLabel, FaultyPolygon, Plot, PlotLoop, Point }
import math { pi, tau }
import ../geometry/plots { box }
import ./helpers { cover_plot, is_close, rounds_to, shapes }

fn has_corner(ring: PlotLoop, x: F64, y: F64) -> Bool {
  ring.pieces.any(
    piece => is_close(piece.start().x, x, 1e-15) and is_close(piece.start().y, y, 1e-15)
  )
}

test "twelve sprinklers that stand head to head" {
  lawn = box(0, 0, 15, 10)
  coverage = cover_plot(List.filled_by(12, at => (at % 4 * 5, at / 4 * 5, 5)), [lawn])
  expect Plot(lawn).area() == 150.0 and coverage.max_depth() == 4
  expect coverage.area(1) == 150.0 and coverage.area(2) == 150.0
  expect coverage.short_area(1) == 0.0 and coverage.short_outline(1) == []
  expect coverage.short_area(2) == 0.0 and coverage.short_outline(2) == []
  expect rounds_to(coverage.area(3), "123.966886") and coverage.area(5) == 0.0
  expect shapes(coverage.outline(1)) == ["////"] and shapes(coverage.outline(2)) == ["////"]
  expect coverage.outline(3).map(ring => ring.is_hole) == List.filled(6, false)
  expect rounds_to(coverage.short_area(3), "26.033114")
  expect coverage.short_outline(3).map(ring => ring.is_hole) == List.filled(17, false)
  for depth in [5, Int.max_value()] {
    expect coverage.short_area(depth) == 150.0 and shapes(coverage.short_outline(depth)) == ["////"]
  }

  for disk in 0..12 { expect coverage.loss("{disk}") == 0.0 }
  expect rounds_to(coverage.loss("0", 2), "2.169426")
    and rounds_to(coverage.loss("5", 2), "8.677705")
}

test "a disk that touches three sides" {
  coverage = cover_plot([(3, 3, 3)], [[(0, 0), (12, 0), (0, 9)]])
  expect is_close(coverage.area(), 9.0 * pi) and shapes(coverage.outline()) == ["0"]
  expect coverage.outline()[0].pieces[0] is :arc(arc, _)
    and arc.start_angle == 0.0
    and arc.sweep == tau

  dry = coverage.short_outline().sorted_by(ring => ring.area)
  expect dry.map(ring => ring.area.to_fixed(6)) == ["1.931417", "8.035662", "15.758588"]
  expect shapes(dry) == ["-0//", "-0//", "-0//"]
  expect has_corner(dry[1], 4.8, 5.4) and has_corner(dry[2], 4.8, 5.4)
}

test "a rim through the corners" {
  coverage = cover_plot([(0, 0, 5)], [box(-3, -4, 3, 4)])
  expect coverage.area() == 48.0 and coverage.loss("0") == 48.0
  expect shapes(coverage.outline()) == ["////"]
  expect coverage.short_area() == 0.0 and coverage.short_outline() == []
}

test "a house" {
  (fence, house) = (box(0, 0, 20, 20), box(8, 8, 12, 12))
  coverage = cover_plot([(10, 10, 5)], [fence, house])
  expect Plot(fence, [house]).area() == 384.0 and is_close(coverage.area(), 25.0 * pi - 16.0)
  expect shapes(coverage.outline()) == ["!////", "0"]
  expect is_close(coverage.short_area(), 400.0 - 25.0 * pi)
  expect shapes(coverage.short_outline()) == ["!-0", "////"]
}

test "a house and a drive" {
  (fence, house, drive) = (box(0, 0, 20, 20), box(8, 8, 12, 12), box(9, -3, 11, 9))
  coverage = cover_plot([(10, 10, 5)], [fence, house, drive])
  expect Plot(fence, [house, drive]).area() == 368.0 and rounds_to(coverage.area(), "56.606889")
  expect shapes(coverage.outline()) == ["0///////"]
  expect rounds_to(coverage.short_area(), "311.393111")
  expect shapes(coverage.short_outline()) == ["-0///////"]
}

test "disks off the plot" {
  coverage = cover_plot([(-5, 5, 5), (-5, 5, 5), (0, 0, 4)], [box(0, 0, 10, 10)])
  expect is_close(coverage.area(), 4.0 * pi) and coverage.max_depth() == 1
  expect shapes(coverage.outline()) == ["2//"]
  expect coverage.loss("0") == 0.0 and coverage.loss("1") == 0.0
  expect is_close(coverage.loss("2") else 0.0, 4.0 * pi) and coverage.loss("3") is none
}

test "a dry speck" {
  n = each(1_000_000_000_000, Int.max_value())
  coverage = cover_plot([(0, 0, n)], [box(0, 0, n, 1)])
  expect is_close(coverage.short_area(), 1.0 / (6.0 * F64(n)))
  expect shapes(coverage.short_outline()) == ["-0//"]
}

const bare_fence: List<(Int, Int)> = [(0, 0), (0, 4), (4, 4), (4, 0), (2, 0), (0, 0)]

test "no disks" {
  coverage = cover_plot([], [bare_fence])
  expect coverage.max_depth() == 0 and coverage.area() == 0.0 and Plot(bare_fence).area() == 16.0
  expect coverage.short_area() == 16.0 and shapes(coverage.short_outline()) == ["////"]
}

test "no disks, and a cut-out that reaches over the fence" {
  cut_out = [(3, -1), (6, -1), (6, 5), (5, 5)]
  expect is_close(Plot(bare_fence, [cut_out]).area(), 46.0 / 3.0)
  coverage = cover_plot([], [bare_fence, cut_out])
  expect is_close(coverage.short_area(), 46.0 / 3.0)
    and shapes(coverage.short_outline()) == ["/////"]
  expect has_corner(coverage.short_outline()[0], 10.0 / 3.0, 0.0)
}

test "a cut-out that leaves no plot" {
  coverage = cover_plot([(2, 2, 1), (4, 4, 9)][..each(0, 2)], [bare_fence, box(0, 0, 4, 4)])
  expect Plot(bare_fence, [box(0, 0, 4, 4)]).area() == 0.0
  expect coverage.max_depth() == 0 and coverage.area() == 0.0 and coverage.outline() == []
  expect coverage.short_area() == 0.0 and coverage.short_outline() == []
}

test "a disk that touches the fence once is a hole, and twice it splits the dry ground" {
  expect shapes(cover_plot([(5, 2, 2)], [box(0, 0, 10, 10)]).short_outline()) == ["!-0", "////"]
  expect shapes(cover_plot([(5, 2, 2)], [box(0, 0, 10, 4)]).short_outline()) == ["-0///", "-0///"]
}

test "a straight piece goes on from one polygon to another" {
  coverage = cover_plot([], [box(0, 0, 10, 10), box(2, 2, 4, 4), box(4, 2, 6, 4), box(5, 2, 8, 4)])
  expect shapes(coverage.short_outline()) == ["!////", "////"]
}

test "cut-outs that meet at corners split the plot there" {
  coverage = cover_plot([(0, 0, 99)], [box(0, 0, 4, 4), box(0, 0, 2, 2), box(2, 2, 4, 4)])
  expect shapes(coverage.outline()) == ["////", "////"] and coverage.area() == 8.0
}

test "copies of a disk make one hole, whose arc names the first of them" {
  copies = ["zinnia", "aster"].map(label => Disk { label, x: 5, y: 5, radius: 2 })
  coverage = disks.cover_plot(copies, Plot(box(0, 0, 10, 10)))
  loops = coverage.short_outline(each(1, 2)).sorted_by(ring => ring.is_hole)
  expect shapes(loops) == ["!-zinnia", "////"]
  expect rounds_to(loops[0].area, "100.000000") and rounds_to(loops[1].area, "12.566371")
  expect loops[1].pieces is [:arc(arc, :clockwise)]
    and arc.start == Point { x: 7.0, y: 5.0 }
    and arc.start_angle == 0.0
    and arc.sweep == tau

  for disk in copies {
    expect coverage.loss(disk.label) == 0.0 and rounds_to(coverage.loss(disk.label, 2), "12.566371")
  }
}

test "disks with no radius leave the whole plot dry" {
  coverage = cover_plot([(5, 5, 0), (10, 10, 0)], [box(0, 0, 10, 10)])
  expect coverage.max_depth() == 0 and coverage.loss("0") == 0.0 and coverage.loss("1") == 0.0
  expect coverage.short_area() == 100.0 and shapes(coverage.short_outline()) == ["////"]
}

// Returns the ends of each straight piece.
fn straights(ring: PlotLoop) -> List<((F64, F64), (F64, F64))> {
  ring.pieces
    .filter(piece => piece is :straight(_, _))
    .map(piece => ((piece.start().x, piece.start().y), (piece.end().x, piece.end().y)))
}

test "two rims across one side leave one straight piece at each depth" {
  coverage = cover_plot([(6, 0, 5), (12, 0, 5)], [box(0, 0, 20, 10)])
  expect rounds_to(coverage.area(), "67.357436") and shapes(coverage.outline()) == ["0 1/"]
  expect straights(coverage.outline()[0]) == [((1.0, 0.0), (17.0, 0.0))]
  expect rounds_to(coverage.area(2), "11.182380") and shapes(coverage.outline(2)) == ["0 1/"]
  expect straights(coverage.outline(2)[0]) == [((7.0, 0.0), (11.0, 0.0))]
  expect shapes(coverage.short_outline(3)) == ["////"]
}

test "one plot can be covered twice, and neither coverage disturbs the other" {
  plot = Plot(box(0, 0, 10, 10))
  first = disks.cover_plot([Disk { label: "", x: 0, y: 0, radius: 4 }], plot)
  second = disks.cover_plot([Disk { label: "", x: 5, y: 0, radius: 4 }], plot)
  expect rounds_to(first.area(), "12.566371") and rounds_to(first.loss(""), "12.566371")
  expect rounds_to(second.area(), "25.132741") and rounds_to(second.loss(""), "25.132741")
  expect plot.area() == 100.0
}

test "a refusal names the fence if it's faulty, and otherwise the first faulty cut-out" {
  flat = [(1, 1), (2, 2), (3, 3)]
  expect Plot([(0, 0), (4, 4), (4, 0), (0, 4)]) fails :fence
  expect Plot([(0, 0), (4, 0), (4, 4), (2, 0), (0, 4)]) fails :fence
  expect Plot(box(0, 0, 9, 9), [box(5, 5, 6, 6), flat]) fails :cut_out(1)
  expect Plot(box(20, 20, 29, 29), [flat, []]) fails :cut_out(0)
  expect Plot([], [flat]) fails :fence
  expect "{FaultyPolygon.fence}".starts_with("the fence has fewer than three different corners")
  expect "{FaultyPolygon.cut_out(1)}".starts_with("the cut-out at index 1 has")
}

test "a repeated label is refused, even off the plot" {
  far = Disk { label: "far", x: 99, y: 99, radius: 1 }
  expect disks.cover_plot([far, far], Plot(box(0, 0, 9, 9))) fails DuplicateLabel { label: "far" }
}
