// The boundary at each depth, as loops of arcs and, on a plot, straight pieces.

part of disks

pub data Point { x: F64, y: F64 }

// A piece of a disk's rim. It runs from `start` to `end`, counterclockwise (if y points up) unless
// a `Piece` says otherwise. Angles are in radians from the x axis, and both are from 0 to tau. A
// whole circle sweeps exactly tau.
pub data Arc { disk: Disk, start: Point, end: Point, start_angle: F64, sweep: F64 }

// A closed boundary, with the covered ground on its left. `area` is what it encloses, whatever lies
// inside it, and is positive for a hole too.
pub data Loop { arcs: List<Arc>, area: F64, is_hole: Bool } where closes(arcs)

fn closes(arcs: [Arc]) -> Bool {
  arcs.size > 0
    and arcs[arcs.size - 1].end == arcs[0].start
    and every at in 1..arcs.size { arcs[at - 1].end == arcs[at].start }
}

// Returns the loops around the ground that's covered by at least `depth` disks, and around its
// holes. Loops never cross, though two may touch at a point.
pub fn Coverage.outline(self, depth: Depth = 1) -> List<Loop> {
  if depth > @max_depth() { return [] }
  @boundaries[depth - 1].map(boundary => Loop {
    arcs: @arcs_of(boundary.cycle),
    area: boundary.measure.area.abs(),
    is_hole: boundary.is_hole(),
  })
}

// A rim is split wherever another meets it, even where the boundary goes straight on. So each run
// of edges on one rim becomes a single arc.
fn Coverage.arcs_of(self, cycle: [Int]) -> List<Arc> {
  edges = @from_corner(cycle)
  edges.chunks_by(edge => edge.course).map(run => {
    :counterclockwise(rim) = run[0].course else panic("only a plot has straight edges")
    @arc_of(rim, run)
  })
}

// Returns a cycle's edges, starting at one of its corners unless it's a whole circle.
fn Coverage.from_corner(self, cycle: [Int]) -> List<Edge> {
  edges = cycle.map(edge => @arrangement.edges[edge])
  last = edges[edges.size - 1]
  corner = edges.find_where(edge => not @goes_on(last, edge)) else return edges
  edges[corner..] + edges[..corner]
}

// Says whether two edges that follow each other are on one circle or one line.
fn Coverage.goes_on(self, edge: Edge, next: Edge) -> Bool {
  (:straight(a), :straight(b)) = (edge.course, next.course) else return edge.course == next.course
  @arrangement.borders[a].side.step().turn_to(@arrangement.borders[b].side.step()) == 0
}

fn Coverage.arc_of(self, rim: Int, run: [Edge]) -> Arc {
  (first, last) = (run[0], run[run.size - 1])
  if first.from == last.to { return whole_circle(@disk_of(rim)) }
  Arc {
    disk: @disk_of(rim),
    start: @point_of(first.from),
    end: @point_of(last.to),
    // A clockwise arc can start at the end of its rim's last edge, which is past tau.
    start_angle: if first.start_angle > tau { first.start_angle - tau } else { first.start_angle },
    // Rounding could take an arc that's nearly a whole circle past one.
    sweep: min(sum_of(run, edge => area.sweep_of(@arrangement, rim, edge)), tau),
  }
}

fn whole_circle(disk: Disk) -> Arc {
  point = Point { x: F64(i128(disk.x) + disk.radius), y: F64(disk.y) }
  Arc { disk, start: point, end: point, start_angle: 0.0, sweep: tau }
}

// The first of a rim's identical disks stands for them all.
fn Coverage.disk_of(self, rim: Int) -> Disk { @disks[@arrangement.rims[rim].disks[0]] }

fn Coverage.point_of(self, index: Int) -> Point {
  (center, offset) = (@arrangement.anchor(index), @arrangement.vertices[index].offset)
  Point { x: F64(center.x) + offset.x, y: F64(center.y) + offset.y }
}

// Which way an arc runs around its disk, if y points up. It ends at the angle
// `start_angle + sign * sweep`.
pub table Direction | sign: F64 {
  counterclockwise  | 1.0
  clockwise         | -1.0
}

// A part of a loop on a plot. A straight piece runs from its first point to its second.
pub type Piece = arc(Arc, Direction) | straight(Point, Point)

pub fn Piece.start(self) -> Point {
  match self {
    :arc(arc, _) => arc.start
    :straight(start, _) => start
  }
}

pub fn Piece.end(self) -> Point {
  match self {
    :arc(arc, _) => arc.end
    :straight(_, end) => end
  }
}

// A closed boundary on a plot, with the ground that was asked for on its left. `area` is what it
// encloses, whatever lies inside it, and is positive for a hole too.
pub data PlotLoop { pieces: List<Piece>, area: F64, is_hole: Bool } where pieces_close(pieces)

fn pieces_close(pieces: [Piece]) -> Bool {
  pieces.size > 0
    and pieces[pieces.size - 1].end() == pieces[0].start()
    and every at in 1..pieces.size { pieces[at - 1].end() == pieces[at].start() }
}

// Returns the loops around the plot's ground that's covered by at least `depth` disks, and around
// its holes. Loops never cross, though two may touch at a point.
pub fn PlotCoverage.outline(self, depth: Depth = 1) -> List<PlotLoop> {
  if depth > @max_depth() { return [] }
  @covered.plot_loops(@covered.boundaries[depth - 1])
}

// Returns the loops around the plot's ground that's covered by fewer than `depth` disks, and around
// its holes. Their arcs run clockwise. A patch is left out, along with its holes, if its area falls
// short of `minimum` by more than two billionths of it.
pub fn PlotCoverage.short_outline(self, depth: Depth = 1, minimum: F64 = 0.0) -> List<PlotLoop> {
  boundaries = @short_boundaries_at(depth)
  loops = @covered.plot_loops(boundaries)
  if not minimum > 0.0 { return loops }
  kept(loops, patch_areas(@covered.arrangement, boundaries), minimum)
}

fn PlotCoverage.short_boundaries_at(self, depth: Depth) -> [Boundary] {
  @short_boundaries[min(depth - 1, @max_depth())]
}

fn Coverage.plot_loops(self, boundaries: [Boundary]) -> List<PlotLoop> {
  boundaries.map(boundary => PlotLoop {
    pieces: @pieces_of(boundary.cycle),
    area: boundary.measure.area.abs(),
    is_hole: boundary.is_hole(),
  })
}

fn Coverage.pieces_of(self, cycle: [Int]) -> List<Piece> {
  edges = @from_corner(cycle)
  var pieces = List<Piece>(), start = 0
  for end in 1..=edges.size {
    if end < edges.size and @goes_on(edges[end - 1], edges[end]) { continue }
    run = edges[start..end]
    pieces.push(match run[0].course {
      :counterclockwise(rim) => :arc(@arc_of(rim, run), :counterclockwise)
      :clockwise(rim) => :arc(@arc_of(rim, run), :clockwise)
      :straight(_) => :straight(@point_of(run[0].from), @point_of(run[run.size - 1].to))
    })

    start = end
  }

  pieces
}
