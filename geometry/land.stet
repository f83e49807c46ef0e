// The ground inside a fence and outside every cut-out, and the parts of their sides that bound it.

import big { Integer }
import ./circle { Circle }
import ./meeting { ExactPoint, Vector }
import ./side { Bounds, Corner, Side, Step }
import ./surd { Surd }
import ./tree { Tree }

// A point where borders end, which is `near` + (x, y) / denominator. `near` is the point rounded
// toward 0, and the fraction is in its lowest terms, so a point has only one form.
pub data Node { near: Corner, x: Integer, y: Integer, denominator: Integer }

// Returns a circle whose center the node is measured from, and whose bounds hold it.
pub fn Node.anchor(self) -> Circle {
  Circle { x: @near.x, y: @near.y, radius: if @x.is_zero() and @y.is_zero() { 0 } else { 1 } }
}

pub fn Node.exact_offset(self) -> ExactPoint {
  ExactPoint { x: Surd.of(@x), y: Surd.of(@y), denominator: @denominator }
}

pub fn Node.offset(self) -> Vector {
  parts = [@x, @y].map(part => part.divide_to_float(@denominator) else panic("it's below 1"))
  Vector { x: parts[0], y: parts[1] }
}

// Returns the numerator and denominator of the node's position along a side, as `Position` has it.
pub fn Node.position_on(self, side: Side) -> (Integer, Integer) {
  step = side.step()
  rest = @x.mul(Integer.from_i128(step.x)).add(@y.mul(Integer.from_i128(step.y)))
  (side.start.to(@near).dot(step).mul(@denominator).add(rest), @denominator)
}

// A part of a side that runs from one node to another, with the land on its left. Borders only meet
// at their nodes.
pub data Border { side: Side, from: Int, to: Int }

pub type Land {
  // The fence runs counterclockwise and the cut-outs clockwise. So the sides wind once around the
  // land, and less than once around any other ground.
  sides: List<Side>,
  pub readonly nodes: List<Node>,
  pub readonly borders: List<Border>,
}

// Each polygon is as `sides_of` returns it.
pub fn Land.new(fence: [Side], cut_outs: [List<Side>]) -> Land {
  var sides = copy fence
  for cut_out in cut_outs {
    for side in reverse cut_out { sides.push(Side { start: side.end, end: side.start }) }
  }

  tree = Tree.of_sides(sides)
  starts =
    sides.map(side => Probe { corner: side.start, ahead: side.step(), aside: side.step().left() })
  start_windings = windings(sides, starts)
  var borders = List<Border>(), indexes = Map<Node, Int>()
  for index, side in sides {
    for (start, end) in bordering_parts(sides, tree, index, start_windings[index]) {
      from = indexes.get_or_insert(node_at(side, start), indexes.size)
      to = indexes.get_or_insert(node_at(side, end), indexes.size)
      borders.push(Border { side, from, to })
    }
  }

  Land { sides, nodes: indexes.keys(), borders }
}

// A place that's on no side. It's a hair `ahead` of a corner, and then far less than that `aside`.
pub data Probe { corner: Corner, ahead: Step, aside: Step }

fn Probe.is_below(self, corner: Corner) -> Bool {
  (i128(@corner.y), @ahead.y, @aside.y) < (i128(corner.y), 0, 0)
}

fn Probe.is_left_of(self, side: Side) -> Bool {
  step = side.step()
  (side.turn_to(@corner), step.turn_to(@ahead), step.turn_to(@aside)) > (0, 0, 0)
}

// Returns 1 or -1 if a side crosses the ray from the probe to the right, going up or down.
fn Probe.crossings(self, side: Side) -> Int {
  rise = Int(@is_below(side.end)) - Int(@is_below(side.start))
  if rise != 0 and (rise > 0) == @is_left_of(side) { rise } else { 0 }
}

// Returns a side's share of how much more the sides wind around `next` than around this probe. It's
// 0 for a side that misses the rectangle between the two.
fn Probe.winding_change(self, next: Probe, side: Side) -> Int {
  // A side that's off to the right crosses just one of the rays if it has an end between them. The
  // side on the other hand of that corner makes up for it, so such ends are left out of the count.
  right = max(@corner.x, next.corner.x)
  var change = next.crossings(side) - @crossings(side)
  for (end, sign) in [(side.start, 1), (side.end, -1)] {
    if end.x > right {
      change += sign * (Int(next.is_below(end)) - Int(@is_below(end)))
    }
  }

  change
}

// Says which of these places are on the land.
pub fn Land.has_each(self, probes: [Probe]) -> List<Bool> {
  windings(@sides, probes).map(winding => winding == 1)
}

// Counts how often the sides wind counterclockwise around each place. One ray can cross thousands
// of sides, so this hops from each place to one that's near it, and a side only counts toward the
// hops that it comes near.
fn windings(sides: [Side], probes: [Probe]) -> List<Int> {
  tree = Tree(probes.map(probe => probe.corner.bounds()))
  stops = tree.order.map(probe => probes[probe])
  first = stops.first() else return []
  var changes = List.filled(probes.size, 0)
  for side in sides {
    changes[0] += first.crossings(side)
    reach = side.bounds()
    groups =
      tree.groups(_ => true, bounds => not (bounds.overlaps(reach) and bounds.reaches_line(side)))
    for group in groups[1..] {
      (probe, next) = (stops[group.from - 1], stops[group.from])
      hop = Side { start: probe.corner, end: next.corner }
      if hop.bounds().overlaps(reach) { changes[group.from] += probe.winding_change(next, side) }
    }
  }

  var found = List.filled(probes.size, 0), winding = 0
  for at, probe in tree.order {
    winding += changes[at]
    found[probe] = winding
  }

  found
}

// How far along a side a point is, from 0 at its start to 1 at its end. The denominator is
// positive.
data Fraction { numerator: Integer, denominator: Integer }

fn Fraction.is_below(self, other: Fraction) -> Bool {
  @numerator.mul(other.denominator).compare(other.numerator.mul(@denominator)) < 0
}

fn whole(n: Int) -> Fraction {
  Fraction { numerator: Integer.from_int(n), denominator: Integer.from_int(1) }
}

// Walks along just left of a side, and returns the parts where that's on the land.
fn bordering_parts(
  sides: [Side],
  tree: Tree,
  index: Int,
  start_winding: Int,
) -> List<(Fraction, Fraction)> {
  side = sides[index]
  var changes: List<(Fraction, Int)> = [(whole(0), 0), (whole(1), 0)]
  for other in tree.along(side, side.bounds()) {
    met = sides[other]
    if not side.meets(met) { continue }
    (start_turn, end_turn) = (side.turn_to(met.start), side.turn_to(met.end))
    if (start_turn > 0) != (end_turn > 0) {
      // The walk starts just past any crossing at the side's very start.
      place = crossing(side, met)
      if not place.numerator.is_zero() {
        changes.push((place, if end_turn > 0 { -1 } else { 1 }))
      }
    } else if start_turn == 0 and end_turn == 0 and other < index {
      // Where two sides lie on each other, only the earlier one may be a border.
      (a, b) = (nearest(side, met.start), nearest(side, met.end))
      changes.extend(if a.is_below(b) { [(a, -1), (b, 1)] } else { [(b, -1), (a, 1)] })
    }
  }

  changes.sort_with((a, b) => a.0.is_below(b.0))
  var winding = start_winding
  var parts = List<(Fraction, Fraction)>()
  for at in 1..changes.size {
    (start, change) = changes[at - 1]
    winding += change
    if winding == 1 and start.is_below(changes[at].0) { parts.push((start, changes[at].0)) }
  }

  parts
}

// The two sides have to meet, and not be parallel.
fn crossing(side: Side, other: Side) -> Fraction {
  Fraction {
    numerator: side.start.to(other.start).cross(other.step()).abs(),
    denominator: side.step().cross(other.step()).abs(),
  }
}

// Returns the point of a side that's nearest to a corner.
fn nearest(side: Side, corner: Corner) -> Fraction {
  step = side.step()
  foot = Fraction { numerator: side.start.to(corner).dot(step), denominator: step.dot(step) }
  if foot.is_below(whole(0)) { whole(0) } else if whole(1).is_below(foot) { whole(1) } else { foot }
}

fn node_at(side: Side, place: Fraction) -> Node {
  (near_x, x) = coordinate(side.start.x, side.step().x, place)
  (near_y, y) = coordinate(side.start.y, side.step().y, place)
  common = place.denominator.magnitude.gcd(x.magnitude).gcd(y.magnitude).to_integer()
  Node {
    near: Corner { x: near_x, y: near_y },
    x: divide(x, common).quotient,
    y: divide(y, common).quotient,
    denominator: divide(place.denominator, common).quotient,
  }
}

// Returns start + step * place, as a whole number and the numerator of the rest.
fn coordinate(start: Int, step: i128, place: Fraction) -> (Int, Integer) {
  numerator = place.denominator.mul_int(start).add(place.numerator.mul(Integer.from_i128(step)))
  division = divide(numerator, place.denominator)
  (division.quotient.to_int() else panic("it's between two corners"), division.remainder)
}

fn divide(a: Integer, b: Integer) -> big.Division {
  a.div_rem_truncated(b) else panic("a denominator is positive")
}
