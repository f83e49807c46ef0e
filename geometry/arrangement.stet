// Splits each circle into edges wherever another meets it, and counts the disks that cover each. If
// there's land, its borders split the circles too, and only ground on the land counts as covered.

part borders, legs

import big { Integer }
import math { tau }
import ./chord { Chord, Position }
import ./circle { Circle, Relation, relation, true_relation }
import ./grid { Grid, once_if }
import ./land { Border, Land, Node, Probe }
import ./meeting { Contact, ExactPoint, Meeting, Vector, angle_doubt, mirrored }
import ./side { Bounds, Corner, Side, Step }
import ./span { Span }
import ./surd { Surd }
import ./tree { Tree }

// A circle, and the indexes of the disks that it's the rim of. Identical disks share a rim.
// `covered` has the edge of every divider that lies in its disk, including its own. Its spans are
// in order, and don't overlap.
pub data Rim { circle: Circle, disks: List<Int> = [], covered: List<Span> = [] }

// A point where edges end. However many rims pass through a point, it's one vertex. Its offset is
// from the center of its `anchor`.
pub data Vertex { place: Place, offset: Vector }

// What defines a vertex exactly. A `meeting` is of the smallest rim through the point, which loses
// least to rounding, with something else. A `lone` rim meets nothing, and has one vertex at
// angle 0.
pub type Place = lone(Int) | meeting(Int, Curve, Contact) | node(Int)

pub type Curve = rim(Int) | border(Int)

// Which rim an edge follows and which way, or else which border.
pub type Course = counterclockwise(Int) | clockwise(Int) | straight(Int)

pub fn Course.curve(self) -> Curve {
  match self {
    :counterclockwise(rim) | :clockwise(rim) => :rim(rim)
    :straight(border) => :border(border)
  }
}

// The way along a rim or a border from one vertex to another. Its inside is its left, which is
// where the disk or the land is unless it runs clockwise.
pub data Edge {
  course: Course,
  from: Int,
  to: Int,
  start_angle: F64,
  end_angle: F64,  // On a rim's last edge, this goes on past tau.
}

// Returns an edge of a rim, the other way around.
pub fn Edge.reversed(self) -> Edge {
  Edge {
    course: match @course {
      :counterclockwise(rim) => :clockwise(rim)
      :clockwise(rim) => :counterclockwise(rim)
      :straight(_) => panic("a border only runs one way")
    },
    from: @to,
    to: @from,
    start_angle: @end_angle,
    end_angle: @start_angle,
  }
}

// Rims and borders are split into dividers. Each is a counterclockwise or straight edge that passes
// no vertex, so it has the same ground beside it all the way. The depths count the disks that cover
// the ground just outside it and just inside it, and are 0 for ground that's off the land.
pub data Divider { edge: Int, outer_depth: Int, inner_depth: Int }

// Returns the layers in which the divider has covered ground inside it, and not outside it. Layer 0
// is the boundary at depth 1.
pub fn Divider.layers(self) -> Span { Span { from: @outer_depth, to: @inner_depth } }

pub type Arrangement {
  // These are in order of size.
  pub readonly rims: List<Rim>,
  pub readonly vertices: List<Vertex> = [],
  pub readonly nodes: List<Node> = [],
  pub readonly borders: List<Border> = [],
  // This stores the edges that the lists below refer to. Only those say what an edge is for.
  pub readonly edges: List<Edge> = [],
  // These go along one border after another, and around one rim after another. Their edges are
  // added in that order too, so a span of edges can stand for a stretch of one.
  pub readonly border_dividers: List<Divider> = [],
  pub readonly rim_dividers: List<Divider> = [],
  // Covered ground is bounded by these and the `rim_dividers`, and short ground by just its legs.
  pub readonly covered_legs: List<Leg> = [],
  pub readonly short_legs: List<Leg> = [],
  pub readonly deepest: Int = 0,
}

fn Arrangement.add_edge(edit self, edge: Edge) -> Int {
  @edges.push(edge)
  @edges.size - 1
}

// A place where a rim meets `other`. A border or the smaller rim is split first, and tells the
// other which vertex that is.
data Mark { other: Curve, contact: Contact, angle: F64, vertex: Int? }

// A vertex of a rim, and which of the rim's marks are there.
data Stop { vertex: Int, angle: F64, marks: Span }

pub fn Arrangement.new(circles: [Circle], land: read Land? = none) -> Arrangement {
  var arrangement = Arrangement { rims: distinct_rims(circles) }
  count = arrangement.rims.size
  grid = Grid(arrangement.rims.map(rim => rim.circle))
  var marks_by_rim = List.filled(count, List<Mark>()), entered_at = List.filled(count, -1)
  var starts_on_land = List.filled(count, true)
  if land is some(given) {
    arrangement.add_borders(given, edit marks_by_rim)
    starts_on_land = arrangement.starts_on(given)
  }

  for rim in 0..count {
    var marks = replace(edit marks_by_rim[rim], [])
    containers = arrangement.mark_larger_rims(rim, grid, edit marks)
    stops = arrangement.add_vertices(rim, edit marks)
    arrangement.tell_larger_rims(rim, marks, stops, edit marks_by_rim)
    depth = arrangement.note_covers(rim, marks, stops, containers, edit entered_at)
    arrangement.add_dividers(rim, marks, stops, depth, starts_on_land[rim])
  }

  arrangement.deepest =
    max(deepest_of(arrangement.border_dividers), deepest_of(arrangement.rim_dividers))
  if land is not none { arrangement.add_legs() }
  arrangement
}

fn deepest_of(dividers: [Divider]) -> Int {
  dividers.max_by(divider => divider.inner_depth)?.inner_depth else 0
}

// A circle with no radius covers no ground, so it has no rim.
fn distinct_rims(circles: [Circle]) -> List<Rim> {
  claim is_by_size(result)
  claim every circle in circles {
    (circle.radius > 0) == result.any(rim => rim.circle == circle)
  }

  // Depths are counted from these lists, so no copy of a disk may be dropped, repeated or made up.
  claim every rim in result { lists_only_its_own(rim, circles) }
  claim every disk, circle in circles { times_listed(result, disk) == once_if(circle.radius > 0) }

  var order = List.filled_by(circles.size, disk => disk), rims = List<Rim>()
  order.sort_by(disk => (circles[disk].radius, circles[disk].x, circles[disk].y))
  for at, disk in order {
    invariant every rim in rims {
      rim.circle.radius > 0
        and every later in at..order.size { not is_before(circles[order[later]], rim.circle) }
    }

    invariant every done in order[..at] {
      circles[done].radius == 0 or rims.any(rim => rim.circle == circles[done])
    }

    invariant every rim in rims { lists_only_its_own(rim, circles) }
    invariant every each in 0..circles.size {
      times_listed(rims, each)
        == if circles[each].radius > 0 { order[..at].count_of(each) } else { 0 }
    }

    circle = circles[disk]
    if circle.radius == 0 { continue }
    if rims.last()?.circle != circle { rims.push(Rim { circle }) }
    rims[rims.size - 1].disks.push(disk)
  }

  rims
}

spec fn lists_only_its_own(rim: Rim, circles: [Circle]) -> Bool {
  rim.disks.size > 0
    and every disk in rim.disks { 0 <= disk < circles.size and circles[disk] == rim.circle }
}

spec fn times_listed(rims: [Rim], disk: Int) -> Int { rims.sum(rim => rim.disks.count_of(disk)) }

// The order is strict, so no two rims are the same circle.
spec fn is_by_size(rims: [Rim]) -> Bool {
  every later in 0..rims.size {
    every earlier in 0..later { is_before(rims[earlier].circle, rims[later].circle) }
  }
}

spec fn is_before(a: Circle, b: Circle) -> Bool { (a.radius, a.x, a.y) < (b.radius, b.x, b.y) }

// Returns the circle that a vertex is measured from. Its offset is off by at most 1e-15 of that
// circle's radius.
pub fn Arrangement.anchor(self, vertex: Int) -> Circle {
  match @vertices[vertex].place {
    :lone(rim) | :meeting(rim, _, _) => @rims[rim].circle
    :node(node) => @nodes[node].anchor()
  }
}

// Returns a vertex as seen from a circle's center.
pub fn Arrangement.exact_offset(self, vertex: Int, from: Circle) -> ExactPoint {
  point = match @vertices[vertex].place {
    :lone(_) => panic("a rim that meets nothing is only taken whole")
    :meeting(rim, other, contact) => @exact_meeting(rim, other, contact)
    :node(node) => @nodes[node].exact_offset()
  }

  home = @anchor(vertex).center()
  if from.center() == home { point } else { point.moved(from.center().to(home)) }
}

fn Arrangement.meeting(self, rim: Int, other: Int, contact: Contact) -> Meeting {
  Meeting { circle: @rims[rim].circle, other: @rims[other].circle, contact }
}

fn Arrangement.chord(self, rim: Int, border: Int) -> Chord {
  Chord { circle: @rims[rim].circle, side: @borders[border].side }
}

fn Arrangement.exact_meeting(self, rim: Int, other: Curve, contact: Contact) -> ExactPoint {
  match other {
    :rim(index) => @meeting(rim, index, contact).exact_offset()
    :border(index) => @chord(rim, index).exact_offset(contact)
  }
}

fn Arrangement.mark(self, rim: Int, other: Curve, contact: Contact, vertex: Int? = none) -> Mark {
  angle = match other {
    :rim(index) => @meeting(rim, index, contact).angle()
    :border(index) => @chord(rim, index).angle(contact)
  }

  Mark { other, contact, angle, vertex }
}

// Marks where later rims meet this one, and returns those that contain all of it.
fn Arrangement.mark_larger_rims(self, rim: Int, grid: Grid, edit marks: List<Mark>) -> List<Int> {
  proved require is_by_size(@rims), is_grid_of(grid, @rims)

  claim every other: Int {
    result.count_of(other) == once_if(contains(@lie(rim, other)))
  }

  claim every other: Int {
    every contact: Contact {
      times_marked(marks, other, contact) - times_marked(old marks, other, contact)
        == once_if(makes(@lie(rim, other), contact))
    }
  }

  circle = @rims[rim].circle
  var containers = List<Int>()
  near = grid.larger_near(circle)
  for at, other in near {
    invariant every each: Int {
      containers.count_of(each)
        == if contains(@lie(rim, each)) { near[..at].count_of(each) } else { 0 }
    }

    invariant every each: Int {
      every contact: Contact {
        times_marked(marks, each, contact) - times_marked(old marks, each, contact)
          == if makes(@lie(rim, each), contact) { near[..at].count_of(each) } else { 0 }
      }
    }

    if other <= rim { continue }
    match relation(circle, @rims[other].circle) {
      :apart => {}
      :tangent_outside => marks.push(@mark(rim, :rim(other), :touches))
      :crossing =>
        marks.extend([@mark(rim, :rim(other), :enters), @mark(rim, :rim(other), :leaves)])
      :tangent_inside => {
        marks.push(@mark(rim, :rim(other), :touches))
        containers.push(other)
      }
      :nested => containers.push(other)
      :identical => panic("identical disks share a rim")
    }
  }

  prove every other: Int {
    if @lie(rim, other) != :apart { near.count_of(other) == 1 }
  }

  containers
}

// How a rim truly lies to a later one. Any other index counts as apart.
spec fn Arrangement.lie(self, rim: Int, other: Int) -> Relation {
  if not 0 <= rim < other < @rims.size { return :apart }
  true_relation(@rims[rim].circle, @rims[other].circle)
}

spec fn contains(lie: Relation) -> Bool { lie is :nested | :tangent_inside }

spec fn makes(lie: Relation, contact: Contact) -> Bool {
  if contact == :touches { lie is :tangent_outside | :tangent_inside } else { lie == :crossing }
}

spec fn times_marked(marks: [Mark], other: Int, contact: Contact) -> Int {
  marks.count(mark => mark.other == :rim(other) and mark.contact == contact)
}

spec fn is_grid_of(grid: Grid, rims: [Rim]) -> Bool {
  grid.circles.size == rims.size and every at, rim in rims { grid.circles[at] == rim.circle }
}

// Sorts a rim's marks by angle, and returns a stop for each different point among them.
fn Arrangement.add_vertices(edit self, rim: Int, edit marks: [Mark]) -> List<Stop> {
  if marks.is_empty() {
    offset = Vector { x: F64(@rims[rim].circle.radius), y: 0.0 }
    @vertices.push(Vertex { place: :lone(rim), offset })
    return [Stop { vertex: @vertices.size - 1, angle: 0.0, marks: Span { from: 0, to: 0 } }]
  }

  marks.sort_by(mark => mark.angle)
  var stops = List<Stop>(), start = 0
  while start < marks.size {
    var end = start + 1
    while end < marks.size and marks[end].angle - marks[end - 1].angle <= angle_doubt { end += 1 }
    if end - start == 1 {
      stops.push(@stop_at(rim, marks, Span { from: start, to: end }))
      start = end
      continue
    }

    for size in @sort_exactly(rim, edit marks[start..end]) {
      stops.push(@stop_at(rim, marks, Span { from: start, to: start + size }))
      start += size
    }
  }

  stops
}

// Sorts marks that floats can't tell apart, and returns how many are at each different point.
fn Arrangement.sort_exactly(self, rim: Int, edit marks: [Mark]) -> List<Int> {
  var located = marks.map(mark => (@exact_meeting(rim, mark.other, mark.contact), mark))
  located.sort_with((a, b) => a.0.compare_angle(b.0) < 0)
  var sizes = List<Int>()
  for at, (point, mark) in located {
    marks[at] = mark
    if at == 0 or located[at - 1].0.compare_angle(point) != 0 { sizes.push(0) }
    sizes[sizes.size - 1] += 1
  }

  sizes
}

// The smallest rim through a point meets all the others there. So if the point has a vertex yet,
// one of these marks knows it.
fn Arrangement.stop_at(edit self, rim: Int, marks: [Mark], span: Span) -> Stop {
  together = marks[span.from..span.to]
  first = together[0]
  vertex = together.first_where(mark => mark.vertex is not none)?.vertex
    else @add_meeting(rim, first.other, first.contact)
  Stop { vertex, angle: first.angle, marks: span }
}

fn Arrangement.add_meeting(edit self, rim: Int, other: Curve, contact: Contact) -> Int {
  offset = match other {
    :rim(index) => @meeting(rim, index, contact).offset()
    :border(index) => @chord(rim, index).offset(contact)
  }

  @vertices.push(Vertex { place: :meeting(rim, other, contact), offset })
  @vertices.size - 1
}

fn Arrangement.tell_larger_rims(
  self,
  rim: Int,
  marks: [Mark],
  stops: [Stop],
  edit marks_by_rim: [List<Mark>],
) {
  for stop in stops {
    for mark in marks[stop.marks.from..stop.marks.to] {
      :rim(other) = mark.other else continue
      if other < rim { continue }
      marks_by_rim[other].push(@mark(other, :rim(rim), mirrored(mark.contact), stop.vertex))
    }
  }
}

// Tells each disk which of the rim's edges, which are about to be added, lie in it. Returns how
// many other disks cover the place where a walk around the rim starts. `entered_at` keeps the edge
// at which each disk was last entered, by this rim or an earlier one.
fn Arrangement.note_covers(
  edit self,
  rim: Int,
  marks: [Mark],
  stops: [Stop],
  containers: [Int],
  edit entered_at: [Int],
) -> Int {
  whole = Span { from: @edges.size, to: @edges.size + stops.size }
  @rims[rim].covered.push(whole)
  for other in containers { @rims[other].covered.push(whole) }

  var around_start = List<Int>()
  for at, stop in stops {
    edge = whole.from + at
    for mark in marks[stop.marks.from..stop.marks.to] {
      :rim(other) = mark.other else continue
      if mark.contact == :enters { entered_at[other] = edge }
      if mark.contact != :leaves { continue }

      // If the walk leaves a disk that it hasn't entered, it started in that disk.
      if entered_at[other] < whole.from { around_start.push(other) }
      @rims[other].covered.push(Span { from: max(entered_at[other], whole.from), to: edge })
    }
  }

  for other in around_start {
    @rims[other].covered.push(Span { from: entered_at[other], to: whole.to })
  }

  containers.sum(other => @rims[other].disks.size)
    + around_start.sum(other => @rims[other].disks.size)
}

// Walks once around a rim, from a place that `start_depth` other disks cover.
fn Arrangement.add_dividers(
  edit self,
  rim: Int,
  marks: [Mark],
  stops: [Stop],
  start_depth: Int,
  starts_on_land: Bool,
) {
  var depth = start_depth, on_land = Int(starts_on_land)
  for at, stop in stops {
    for mark in marks[stop.marks.from..stop.marks.to] {
      match mark.other {
        :rim(other) => depth -= mark.contact.side * @rims[other].disks.size
        :border(border) => on_land += landing(@borders[border], mark.contact, stop.vertex)
      }
    }

    is_last = at == stops.size - 1
    next = stops[if is_last { 0 } else { at + 1 }]
    edge = @add_edge(Edge {
      course: :counterclockwise(rim),
      from: stop.vertex,
      to: next.vertex,
      start_angle: stop.angle,
      end_angle: if is_last { next.angle + tau } else { next.angle },
    })

    @rim_dividers.push(Divider {
      edge,
      outer_depth: if on_land == 1 { depth } else { 0 },
      inner_depth: if on_land == 1 { depth + @rims[rim].disks.size } else { 0 },
    })
  }
}
