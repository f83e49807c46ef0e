// The algebra behind `Side.meets`.

part of side

spec fn Side.lean(self, corner: Corner) -> Int {
  (@end.x - @start.x) * (corner.y - @start.y) - (@end.y - @start.y) * (corner.x - @start.x)
}

// A side that has a point on another's line doesn't have both ends on one hand of it.
proof fn ends_straddle(line: Side, other: Side, a: Int, b: Int, whole: Int) {
  require whole > 0, 0 <= b <= whole, line.at(a, whole) == other.at(b, whole)

  claim line.turn_to(other.start) * line.turn_to(other.end) <= 0

  prove line.lean(other.start) * (whole - b) + line.lean(other.end) * b == 0
}

proof fn ranges_overlap(a1: Int, a2: Int, a: Int, b1: Int, b2: Int, b: Int, whole: Int) {
  require whole > 0, 0 <= a <= whole, 0 <= b <= whole
  require a1 * (whole - a) + a2 * a == b1 * (whole - b) + b2 * b

  claim min(a1, a2) <= max(b1, b2) and min(b1, b2) <= max(a1, a2)
}
