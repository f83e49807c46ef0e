// Joins the edges at each depth into closed loops, which have their ground on their left.

import ./arrangement { Arrangement, Course, Curve, Edge }
import ./circle { relation }
import ./meeting { angle_doubt }
import ./span { Span }

// Indexes of edges, each of which starts where the one before it ends. No vertex is passed twice.
pub type Cycle = List<Int>

// Returns, for each depth from 1 up, the edges that bound the ground that's at least that deep.
// A leg, or an edge of identical disks, can be in several.
pub fn edges_by_depth(arrangement: Arrangement) -> List<List<Int>> {
  var layers = List.filled(arrangement.deepest, List<Int>())
  for leg in arrangement.covered_legs { add_to(edit layers, leg.layers, leg.edge) }
  for arc in arrangement.rim_dividers { add_to(edit layers, arc.layers(), arc.edge) }
  layers
}

// Returns, for each depth from 1 up to one past the deepest, the edges that bound the land that's
// less deep.
pub fn short_edges_by_depth(arrangement: Arrangement) -> List<List<Int>> {
  var layers = List.filled(arrangement.deepest + 1, List<Int>())
  for leg in arrangement.short_legs { add_to(edit layers, leg.layers, leg.edge) }
  layers
}

fn add_to(edit layers: [List<Int>], span: Span, edge: Int) {
  for layer in span.from..span.to { layers[layer].push(edge) }
}

// Scratch space for tracing one layer after another.
pub type Tracer {
  // The edges of the layer that leave each vertex, as linked lists.
  first_leaving: List<Int?>,
  next_leaving: List<Int?>,
  // Which edges of the layer aren't in a cycle or on the path yet.
  is_waiting: List<Bool>,
  // Where on the path each vertex is.
  path_position: List<Int?>,
}

pub fn Tracer.new(arrangement: Arrangement) -> Tracer {
  Tracer {
    first_leaving: List.filled(arrangement.vertices.size, none),
    next_leaving: List.filled(arrangement.edges.size, none),
    is_waiting: List.filled(arrangement.edges.size, false),
    path_position: List.filled(arrangement.vertices.size, none),
  }
}

// Joins the edges of one depth into cycles.
pub fn Tracer.trace(edit self, arrangement: Arrangement, layer: [Int]) -> List<Cycle> {
  edges = arrangement.edges
  for edge in layer {
    @next_leaving[edge] = replace(edit @first_leaving[edges[edge].from], edge)
    @is_waiting[edge] = true
  }

  var cycles = List<Cycle>(), path = List<Int>()
  for start in layer {
    var edge = start
    while @is_waiting[edge] {
      @is_waiting[edge] = false
      @path_position[edges[edge].from] = path.size
      path.push(edge)

      // A boundary can touch itself, as where a hole is pinched against the outside. So a cycle is
      // cut off whenever the path gets back to any of its vertices, and not only its first.
      if @path_position[edges[edge].to] is some(position) {
        cycle = path.split_off(position)
        for passed in cycle { @path_position[edges[passed].from] = none }
        cycles.push(cycle)
      }

      edge = @successor(arrangement, edges[edge])
    }

    if not path.is_empty() { panic("every boundary closes") }
  }

  for edge in layer { @first_leaving[edges[edge].from] = none }
  cycles
}

// Where several edges leave a vertex, the sharpest left turn stays with the same piece of ground.
fn Tracer.successor(self, arrangement: Arrangement, arriving: Edge) -> Int {
  var best = @first_leaving[arriving.to] else panic("a boundary leaves each vertex that it reaches")
  var next = @next_leaving[best]
  while next is some(candidate) {
    if is_further_left(
      arrangement,
      arriving,
      arrangement.edges[candidate],
      arrangement.edges[best],
    ) {
      best = candidate
    }

    next = @next_leaving[candidate]
  }

  best
}

// A change from one course to another, in order from right to left. Turning back onto a disk that's
// tangent from outside goes around the gap between them, so it's the sharpest right turn. But short
// ground is the gap beside a tangent rim, and turning back at its tip is the sharpest left turn.
type Turn = back | right | straight | left | tip

fn is_further_left(arrangement: Arrangement, arriving: Edge, a: Edge, b: Edge) -> Bool {
  onto_a = turn(arrangement, arriving.course, arriving.end_angle, a)
  onto_b = turn(arrangement, arriving.course, arriving.end_angle, b)
  if onto_a != onto_b { return Int(onto_a) > Int(onto_b) }

  // There's no tie to break. If two edges set off the same way, one's ground is within the other's,
  // and they're at different depths.
  turn(arrangement, b.course, b.start_angle, a) == :left
}

// Returns the turn from a course onto an edge that starts at `angle` on that course.
fn turn(arrangement: Arrangement, course: Course, angle: F64, onto: Edge) -> Turn {
  difference = onto.start_angle - angle
  sine = difference.sin()
  side = if sine.abs() > angle_doubt {
    if sine > 0.0 { 1 } else { -1 }
  } else {
    exact_side(arrangement, onto.from, course.curve(), onto.course.curve())
  }

  // At a given angle, a clockwise edge heads the opposite way to any other.
  (is_from_clockwise, is_onto_clockwise) = (course is :clockwise(_), onto.course is :clockwise(_))
  is_flipped = is_from_clockwise != is_onto_clockwise
  if side != 0 {
    return if (side > 0) != is_flipped { :left } else { :right }
  }

  if (difference.cos() > 0.0) != is_flipped { return :straight }
  if is_from_clockwise or is_onto_clockwise { :tip } else { :back }
}

// Returns 1 if one curve heads left of another at a vertex, -1 if it heads right of it, and 0 if
// they're tangent there. Rims are taken counterclockwise.
fn exact_side(arrangement: Arrangement, vertex: Int, from: Curve, onto: Curve) -> Int {
  match (from, onto) {
    (:rim(a), :rim(b)) => {
      (circle, other) = (arrangement.rims[a].circle, arrangement.rims[b].circle)
      match relation(circle, other) {
        :identical | :tangent_inside | :tangent_outside => 0
        :crossing =>
          arrangement.exact_offset(vertex, circle).side_of(circle.center().to(other.center()))
        :apart | :nested => panic("rims that share a vertex meet")
      }
    }
    (:rim(rim), :border(border)) => border_side(arrangement, vertex, rim, border)
    (:border(border), :rim(rim)) => -border_side(arrangement, vertex, rim, border)
    (:border(a), :border(b)) =>
      arrangement.borders[a].side.step().turn_to(arrangement.borders[b].side.step())
  }
}

// A border heads left of a rim just where it's heading into the disk.
fn border_side(arrangement: Arrangement, vertex: Int, rim: Int, border: Int) -> Int {
  radial = arrangement.exact_offset(vertex, arrangement.rims[rim].circle)
  radial.side_of(arrangement.borders[border].side.step().left())
}
