// Says exactly whether a loop of short ground goes around a spot, by counting how often it crosses
// the ray from the spot to the right. The ray is taken to pass just above anything that it's level
// with.

import math { pi }
import ./arrangement { Arrangement, Edge }
import ./band { Band }
import ./branch { Branch }
import ./circle { Circle }
import ./cycles { Cycle }
import ./side { Bounds, Corner, Side }
import ./span { Span }
import ./spot { Spot }

// Each branch holds a span of the stretches, and its bounds hold every cell that they pass through.
pub type Enclosure { stretches: List<Stretch>, whole: Branch }

// A part of the loop that ends where the next one starts. An arc runs clockwise, and stays in one
// quarter of its circle. So any stretch is within the bounds of its ends, and a ray crosses it once
// at most.
data Stretch { start: Spot, path: Path }
type Path = arc(Circle) | straight(Side)

// The cycle has to go around a patch of short ground, and not around a hole.
pub fn Enclosure.new(arrangement: Arrangement, cycle: Cycle) -> Enclosure {
  starts = cycle.map(edge => Spot.at_vertex(arrangement, arrangement.edges[edge].from))
  var stretches = List<Stretch>()
  for at, start in starts {
    edge = arrangement.edges[cycle[at]]
    match edge.course {
      :straight(border) =>
        stretches.push(Stretch { start, path: :straight(arrangement.borders[border].side) })
      :clockwise(rim) => {
        circle = arrangement.rims[rim].circle
        stretches.push(Stretch { start, path: :arc(circle) })
        for corner in extremes_passed(circle, edge, start, starts[(at + 1) % starts.size]) {
          stretches.push(Stretch { start: Spot.at_corner(corner), path: :arc(circle) })
        }
      }
      :counterclockwise(_) => panic("short ground is outside the disks that bound it")
    }
  }

  var whole = Branch(Span { from: 0, to: stretches.size }, at => cells_of(stretches, at))
  whole.add_bands(half => band_around(stretches, half))
  Enclosure { stretches, whole }
}

// Which way each quarter of a circle starts from its center, going counterclockwise.
const axes = [(1, 0), (0, 1), (-1, 0), (0, -1)]

// Returns the points at which a clockwise edge goes from one quarter of its circle to another.
fn extremes_passed(circle: Circle, edge: Edge, start: Spot, end: Spot) -> List<Corner> {
  (first, last) = (quarter_of(circle, start), quarter_of(circle, end))

  // An edge with both ends in one quarter sweeps less than a quarter turn, or more than three.
  is_long = edge.start_angle - edge.end_angle > pi
  count = if first == last and is_long { 4 } else { (first - last).floor_mod(4) }
  List.filled_by(count, passed => {
    (x, y) = axes[(first - passed).floor_mod(4)]
    Corner { x: circle.x + x * circle.radius, y: circle.y + y * circle.radius }
  })
}

fn quarter_of(circle: Circle, spot: Spot) -> Int {
  center = Spot.at_corner(circle.center())
  (x, y) = (spot.compare_x(center), spot.compare_y(center))
  if x > 0 and y >= 0 { 0 } else if y > 0 { 1 } else if x < 0 { 2 } else { 3 }
}

fn cells_of(stretches: [Stretch], at: Int) -> Bounds {
  stretches[at].start.cell.bounds().union(stretches[(at + 1) % stretches.size].start.cell.bounds())
}

// A band that holds both ends of a straight stretch holds all of it, but an arc could bulge out.
fn band_around(stretches: [Stretch], branch: Branch) -> Band {
  span = branch.span
  shapes = List.filled_by(span.size() + 1, passed => {
    at = (span.from + passed) % stretches.size
    is_arc = passed < span.size() and stretches[at].path is :arc(_)
    cells = if is_arc { cells_of(stretches, at) } else { stretches[at].start.cell.bounds() }
    cells.with_fractions()
  })

  Band.around(shapes, branch.bounds)
}

// Returns bounds that hold the cell of every spot on the loop or inside it.
pub fn Enclosure.bounds(self) -> Bounds { @whole.bounds }

// Returns 1 if some cells are left of a branch's band, -1 if they're right of it, and otherwise 0.
fn hand_of(branch: Branch, cells: Bounds) -> Int {
  if branch.band is some(around) { around.hand_of(cells.with_fractions()) } else { 0 }
}

// Says whether the loop may pass through any of these cells. If not, it holds all the spots in
// them, or none.
pub inline fn Enclosure.may_pass(self, cells: Bounds) -> Bool {
  // It isn't worth a search if they reach right across the loop.
  (low, high) = (@whole.bounds.low, @whole.bounds.high)
  (cells.low.x <= low.x and high.x <= cells.high.x)
    or (cells.low.y <= low.y and high.y <= cells.high.y)
    or @branch_may_pass(@whole, cells)
}

fn Enclosure.branch_may_pass(self, branch: Branch, cells: Bounds) -> Bool {
  if not branch.bounds.overlaps(cells) or hand_of(branch, cells) != 0 { return false }
  if branch.contents is :halves(first, second) {
    return @branch_may_pass(first, cells) or @branch_may_pass(second, cells)
  }

  ground = cells.with_fractions()
  match @stretches[branch.span.from].path {
    :straight(side) => ground.reaches_line(side)
    :arc(circle) => not circle.misses(ground) and not circle.surrounds(ground)
  }
}

// The spot mustn't be on the loop.
pub fn Enclosure.holds(self, spot: Spot) -> Bool { @crosses(@whole, spot) }

// Says whether a branch crosses the ray an odd number of times. If all of it is to the spot's
// right, that depends only on its ends.
fn Enclosure.crosses(self, branch: Branch, spot: Spot) -> Bool {
  (low, high, cell) = (branch.bounds.low, branch.bounds.high, spot.cell)
  if cell.y < low.y or cell.y > high.y or cell.x > high.x { return false }
  hand = if cell.x < low.x { 1 } else { hand_of(branch, cell.bounds()) }
  if hand < 0 { return false }
  if hand == 0 and branch.contents is :halves(first, second) {
    return @crosses(first, spot) != @crosses(second, spot)
  }

  starts_above = @stretches[branch.span.from].start.compare_y(spot) > 0
  ends_above = @stretches[branch.span.to % @stretches.size].start.compare_y(spot) > 0
  if starts_above == ends_above { return false }
  hand > 0 or @stretches[branch.span.from].passes_right_of(spot, ends_above)
}

// The stretch has to have one end above the ray, and one below it.
fn Stretch.passes_right_of(self, spot: Spot, is_rising: Bool) -> Bool {
  match @path {
    :straight(side) => spot.is_left_of(side) == is_rising
    // Going clockwise, it's a circle's left half that rises.
    :arc(circle) => if spot.is_inside(circle) { not is_rising } else { spot.cell.x < circle.x }
  }
}
