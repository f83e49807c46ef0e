// The boundary at each depth, as loops of arcs.

part of disks

pub data Point { x: F64, y: F64 }

// A piece of a disk's rim. It runs counterclockwise (if y points up) from `start` to `end`. Angles
// are in radians from the x axis, and both are from 0 to tau. A whole circle sweeps exactly tau.
pub data Arc { disk: Disk, start: Point, end: Point, start_angle: F64, sweep: F64 }

// A closed boundary, with the covered ground on its left. `area` is what it encloses, whatever lies
// inside it, and is positive for a hole too.
pub data Loop { arcs: List<Arc>, area: F64, is_hole: Bool } where closes(arcs)

fn closes(arcs: [Arc]) -> Bool {
  arcs.size > 0
    and arcs[arcs.size - 1].end == arcs[0].start
    and every at in 1..arcs.size { arcs[at - 1].end == arcs[at].start }
}

// Returns the loops around the ground that's covered by at least `depth` disks, and around its
// holes. Loops never cross, though two may touch at a point.
pub fn Coverage.outline(self, depth: Depth = 1) -> List<Loop> {
  if depth > @max_depth() { return [] }
  @boundaries[depth - 1].map(boundary => Loop {
    arcs: @arcs_of(boundary.cycle),
    area: boundary.measure.area.abs(),
    is_hole: boundary.measure.area < 0.0,
  })
}

// A rim is split wherever another meets it, even where the boundary goes straight on. So each run
// of edges on one rim becomes a single arc.
fn Coverage.arcs_of(self, cycle: [Int]) -> List<Arc> {
  edges = @from_corner(cycle)
  edges.chunks_by(edge => edge.course).map(run => {
    :counterclockwise(rim) = run[0].course else panic("only a plot has straight edges")
    @arc_of(rim, run)
  })
}

// Returns a cycle's edges, starting at one of its corners unless it's a whole circle.
fn Coverage.from_corner(self, cycle: [Int]) -> List<Edge> {
  edges = cycle.map(edge => @arrangement.edges[edge])
  last = edges[edges.size - 1]
  corner = edges.find_where(edge => edge.course != last.course) else return edges
  edges[corner..] + edges[..corner]
}

fn Coverage.arc_of(self, rim: Int, run: [Edge]) -> Arc {
  (first, last) = (run[0], run[run.size - 1])
  if first.from == last.to { return whole_circle(@disk_of(rim)) }
  Arc {
    disk: @disk_of(rim),
    start: @point_of(first.from),
    end: @point_of(last.to),
    start_angle: first.start_angle,
    // Rounding could take an arc that's nearly a whole circle past one.
    sweep: min(sum_of(run, edge => area.sweep_of(@arrangement, rim, edge)), tau),
  }
}

fn whole_circle(disk: Disk) -> Arc {
  point = Point { x: F64(i128(disk.x) + disk.radius), y: F64(disk.y) }
  Arc { disk, start: point, end: point, start_angle: 0.0, sweep: tau }
}

// The first of a rim's identical disks stands for them all.
fn Coverage.disk_of(self, rim: Int) -> Disk { @disks[@arrangement.rims[rim].disks[0]] }

fn Coverage.point_of(self, index: Int) -> Point {
  (center, offset) = (@arrangement.anchor(index), @arrangement.vertices[index].offset)
  Point { x: F64(center.x) + offset.x, y: F64(center.y) + offset.y }
}
