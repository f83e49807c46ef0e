// The boundary of a plot's covered or short ground at each depth, as loops of arcs and straight
// pieces.

part of disks

// Which way an arc runs around its disk, if y points up. It ends at the angle
// `start_angle + sign * sweep`.
pub table Direction | sign: F64 {
  counterclockwise  | 1.0
  clockwise         | -1.0
}

// A part of a loop on a plot. A straight piece runs from its first point to its second.
pub type Piece = arc(Arc, Direction) | straight(Point, Point)

pub fn Piece.start(self) -> Point {
  match self {
    :arc(arc, _) => arc.start
    :straight(start, _) => start
  }
}

pub fn Piece.end(self) -> Point {
  match self {
    :arc(arc, _) => arc.end
    :straight(_, end) => end
  }
}

// A closed boundary on a plot, with the ground that was asked for on its left. `area` is what it
// encloses, whatever lies inside it, and is positive for a hole too.
pub data PlotLoop { pieces: List<Piece>, area: F64, is_hole: Bool } where pieces_close(pieces)

fn pieces_close(pieces: [Piece]) -> Bool {
  pieces.size > 0
    and pieces[pieces.size - 1].end() == pieces[0].start()
    and every at in 1..pieces.size { pieces[at - 1].end() == pieces[at].start() }
}

// Returns the loops around the plot's ground that's covered by at least `depth` disks, and around
// its holes. Loops never cross, though two may touch at a point.
pub fn PlotCoverage.outline(self, depth: Depth = 1) -> List<PlotLoop> {
  if depth > @max_depth() { return [] }
  @loops_of(@covered.boundaries[depth - 1])
}

// Returns the loops around the plot's ground that's covered by fewer than `depth` disks, and around
// its holes. Their arcs run clockwise. A patch is left out, along with its holes, if its area falls
// short of `minimum` by more than two billionths of it.
pub fn PlotCoverage.short_outline(self, depth: Depth = 1, minimum: F64 = 0.0) -> List<PlotLoop> {
  boundaries = @short_boundaries[@layer_at(depth)]
  loops = @loops_of(boundaries)
  if not minimum > 0.0 { return loops }
  kept(loops, patch_areas(@covered.arrangement, boundaries), minimum)
}

fn PlotCoverage.loops_of(self, boundaries: [Boundary]) -> List<PlotLoop> {
  boundaries.map(boundary => PlotLoop {
    pieces: corners.map_pieces(@covered.arrangement, boundary.cycle, edges => @piece_of(edges)),
    area: boundary.measure.area.abs(),
    is_hole: boundary.is_hole(),
  })
}

// The edges follow each other around one rim, or along one line.
fn PlotCoverage.piece_of(self, edges: [Edge]) -> Piece {
  match edges[0].course {
    :counterclockwise(_) => :arc(@covered.arc_of(edges), :counterclockwise)
    :clockwise(_) => :arc(@covered.arc_of(edges), :clockwise)
    :straight(_) =>
      :straight(@covered.point_of(edges[0].from), @covered.point_of(edges[edges.size - 1].to))
  }
}
