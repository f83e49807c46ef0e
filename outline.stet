// The boundary at each depth, as loops of arcs.

part of disks

pub data Point { x: F64, y: F64 }

// A part of a disk's rim. It runs from `start` to `end`, counterclockwise (if y points up) unless
// a `Piece` says otherwise. Angles are in radians from the x axis, and both are from 0 to tau. A
// whole circle sweeps exactly tau.
pub data Arc { disk: Disk, start: Point, end: Point, start_angle: F64, sweep: F64 }

// A closed boundary, with the covered ground on its left. `area` is what it encloses, whatever lies
// inside it, and is positive for a hole too.
pub data Loop { arcs: List<Arc>, area: F64, is_hole: Bool } where closes(arcs)

fn closes(arcs: [Arc]) -> Bool {
  arcs.size > 0
    and arcs[arcs.size - 1].end == arcs[0].start
    and every at in 1..arcs.size { arcs[at - 1].end == arcs[at].start }
}

// Returns the loops around the ground that's covered by at least `depth` disks, and around its
// holes. Loops never cross, though two may touch at a point.
pub fn Coverage.outline(self, depth: Depth = 1) -> List<Loop> {
  if depth > @max_depth() { return [] }
  @boundaries[depth - 1].map(boundary => Loop {
    arcs: corners.map_pieces(@arrangement, boundary.cycle, edges => @arc_of(edges)),
    area: boundary.measure.area.abs(),
    is_hole: boundary.is_hole(),
  })
}

// The edges follow each other around one rim.
fn Coverage.arc_of(self, edges: [Edge]) -> Arc {
  (first, last) = (edges[0], edges[edges.size - 1])
  :rim(rim) = first.course.curve() else panic("an arc follows a rim")
  if first.from == last.to { return whole_circle(@disk_of(rim)) }
  Arc {
    disk: @disk_of(rim),
    start: @point_of(first.from),
    end: @point_of(last.to),
    // A clockwise arc can start at the end of its rim's last edge, which is past tau.
    start_angle: if first.start_angle > tau { first.start_angle - tau } else { first.start_angle },
    // Rounding could take an arc that's nearly a whole circle past one.
    sweep: min(sum_of(edges, edge => area.sweep_of(@arrangement, rim, edge)), tau),
  }
}

fn whole_circle(disk: Disk) -> Arc {
  point = Point { x: F64(i128(disk.x) + disk.radius), y: F64(disk.y) }
  Arc { disk, start: point, end: point, start_angle: 0.0, sweep: tau }
}

// The first of a rim's identical disks stands for them all.
fn Coverage.disk_of(self, rim: Int) -> Disk { @disks[@arrangement.rims[rim].disks[0]] }

fn Coverage.point_of(self, index: Int) -> Point {
  (center, offset) = (@arrangement.anchor(index), @arrangement.vertices[index].offset)
  Point { x: F64(center.x) + offset.x, y: F64(center.y) + offset.y }
}
