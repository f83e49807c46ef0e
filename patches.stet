// The separate patches of a plot's short ground. They're only worked out for a caller who gives a
// minimum area.

part of disks

// Returns, for each of one depth's boundaries, the area of the patch that it goes around or is a
// hole in.
fn patch_areas(arrangement: Arrangement, boundaries: [Boundary]) -> List<F64> {
  indexes = List.filled_by(boundaries.size, at => at)
  outers = indexes.filter(at => not boundaries[at].is_hole())
  inners = indexes.filter(at => boundaries[at].is_hole())
  owners = holes.owners(
    arrangement,
    outers.map(at => boundaries[at].cycle),
    inners.map(at => boundaries[at].cycle),
  )

  var patches: List<List<Int>> = outers.map(at => [at])
  for hole, owner in owners { patches[owner].push(inners[hole]) }

  // A patch with no holes has just the area that its loop shows, so that a tie is a tie.
  var areas = boundaries.map(boundary => boundary.measure.area)
  for patch in patches {
    if patch.size == 1 { continue }
    edges = patch.flat_map(at => boundaries[at].cycle)
    total = area.total(arrangement, edges, patch.map(at => boundaries[at].measure))
    for at in patch { areas[at] = total }
  }

  areas
}
