test "a disk knows how it lies to another, whatever their labels" {
  large = Disk { label: "large", x: 0, y: 0, radius: 7 }
  expect large.relation_to(Disk { label: "small", x: 3, y: 4, radius: 2 }) == :tangent_inside
  expect large.relation_to(Disk { ..large, label: "copy" }) == :identical
  expect large.relation_to(Disk { label: "point", x: 0, y: 7, radius: 0 }) == :tangent_outside
}

test "a disk with no radius lies as a point does" {
  point = Disk { label: "point", x: 5, y: 5, radius: 0 }
  expect point.relation_to(Disk { ..point, label: "copy" }) == :identical
  expect point.relation_to(Disk { ..point, y: 6 }) == :apart
  expect point.relation_to(Disk { ..point, y: 4, radius: 3 }) == :nested
}

test "a radius from outside can be 0, but not negative" {
  expect Radius.of(-1) is none and Radius.of(0) == 0
}

test "a refusal names the label" {
  refusal = DuplicateLabel { label: "gate" }
  expect "{refusal}" == "more than one disk is labeled gate"
}

test "areas that are each off by a billionth are still put in order" {
  expect in_depth_order([5.0, 2.0, 2.000_000_004, 1.0]) == [5.0, 2.000_000_004, 2.000_000_004, 1.0]
}

test "so are short areas, which start with any that are 0 and never pass the whole" {
  expect short_in_depth_order([0.0, 0.0, 2.000_000_004, 2.0, 5.000_000_001], 2, 5.0)
    == [0.0, 0.0, 2.000_000_004, 2.000_000_004, 5.0, 5.0]
  expect short_in_depth_order([0.0], 1, 5.0) == [0.0, 5.0]
    and short_in_depth_order([], 0, 0.0) == [0.0]
}
