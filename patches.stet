// The separate patches of a plot's short ground. They're only worked out for a caller who gives a
// minimum area.

part of disks

// Returns the total area of the patches that `short_outline(depth, minimum)` leaves out.
pub fn PlotCoverage.left_out_area(self, depth: Depth = 1, minimum: F64 = 0.0) -> F64 {
  if not minimum > 0.0 { return 0.0 }
  boundaries = @short_boundaries[@layer_at(depth)]
  areas = patch_areas(@covered.arrangement, boundaries)

  // Rounding mustn't take a part above the whole, or leave the whole looking like a part.
  if areas.all(area => is_left_out(area, minimum)) { return @short_area(depth) }
  var left_out = List<F64>()
  for at, boundary in boundaries {
    if not boundary.is_hole() and is_left_out(areas[at], minimum) { left_out.push(areas[at]) }
  }

  min(exact_sum(left_out), @short_area(depth))
}

// Returns the loops that a minimum keeps, given the area of each one's patch.
fn kept(loops: [PlotLoop], areas: [F64], minimum: F64) -> List<PlotLoop> {
  require areas.size == loops.size

  claim every at in 0..loops.size {
    areas[at] < minimum * 0.999_999_998 or any ring in result { identical(ring, loops[at]) }
  }

  // A patch's true area can be a billionth more than was measured.
  claim every at in 0..loops.size {
    if minimum > 0.0 and areas[at] >= minimum * 0.999_999_999 {
      any ring in result { identical(ring, loops[at]) }
    }
  }

  claim every ring in result {
    any at in 0..loops.size {
      not areas[at] < minimum * 0.999_999_998 and identical(ring, loops[at])
    }
  }

  var found = List<PlotLoop>()
  for at, ring in loops {
    if not is_left_out(areas[at], minimum) { found.push(ring) }
  }

  found
}

// Rounding can't tell a tie from a near miss, so a patch may fall short by two billionths. The
// minimum is multiplied, since subtracting from an infinite one would give NaN.
fn is_left_out(area: F64, minimum: F64) -> Bool { area < minimum * 0.999_999_998 }

// Returns, for each of one depth's boundaries, the area of the patch that it goes around or is a
// hole in.
fn patch_areas(arrangement: Arrangement, boundaries: [Boundary]) -> List<F64> {
  claim result.size == boundaries.size

  indexes = List.filled_by(boundaries.size, at => at)
  outers = indexes.filter(at => not boundaries[at].is_hole())
  inners = indexes.filter(at => boundaries[at].is_hole())
  owners = holes.owners(
    arrangement,
    outers.map(at => boundaries[at].cycle),
    inners.map(at => boundaries[at].cycle),
  )

  var patches: List<List<Int>> = outers.map(at => [at])
  for hole, owner in owners { patches[owner].push(inners[hole]) }

  // A patch with no holes has just the area that its loop shows.
  var areas = boundaries.map(boundary => boundary.measure.area)
  for patch in patches {
    if patch.size == 1 { continue }
    edges = patch.flat_map(at => boundaries[at].cycle)
    total = area.total(arrangement, edges, patch.map(at => boundaries[at].measure))
    for at in patch { areas[at] = total }
  }

  areas
}

pub proof fn raising_the_minimum_brings_nothing_back(
  coverage: PlotCoverage,
  depth: Depth,
  low: F64,
  high: F64,
) {
  require low <= high

  claim is_among(coverage.short_outline(depth, high), coverage.short_outline(depth, low))

  // Rounding can't put the two limits the wrong way around.
  prove low * 0.999_999_998 <= high * 0.999_999_998
}

spec fn is_among(loops: [PlotLoop], others: [PlotLoop]) -> Bool {
  every ring in loops {
    any other in others { identical(ring, other) }
  }
}

pub proof fn only_a_positive_minimum_leaves_out(
  coverage: PlotCoverage,
  depth: Depth,
  minimum: F64,
) {
  require not minimum > 0.0

  claim identical(coverage.short_outline(depth, minimum), coverage.short_outline(depth))
  claim coverage.left_out_area(depth, minimum) == 0.0
}

pub proof fn no_more_is_left_out_than_is_short(coverage: PlotCoverage, depth: Depth, minimum: F64) {
  claim not coverage.left_out_area(depth, minimum) > coverage.short_area(depth)
}
