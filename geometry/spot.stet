// Points of the land, and exactly how they lie to each other and to any side or disk. The unit
// square that a point is in settles most calls, and big integers settle the rest.

import big { Integer }
import ./arrangement { Arrangement }
import ./circle { Circle, relation, square }
import ./meeting { ExactPoint }
import ./side { Corner, Side }
import ./surd { Surd }

// `cell` is the point rounded down.
pub type Spot { point: ExactPoint, pub readonly cell: Corner }

const origin = Circle { x: 0, y: 0, radius: 0 }

pub fn Spot.at_corner(corner: Corner) -> Spot {
  point = ExactPoint {
    x: Surd.of(Integer.from_int(corner.x)),
    y: Surd.of(Integer.from_int(corner.y)),
    denominator: Integer.from_int(1),
  }

  Spot { point, cell: corner }
}

// The vertex has to be on the land or its border, and not that of a rim that meets nothing.
pub fn Spot.at_vertex(arrangement: Arrangement, vertex: Int) -> Spot {
  point = arrangement.exact_offset(vertex, origin)
  Spot {
    point,
    cell: Corner {
      x: rounded_down(point.x, point.denominator),
      y: rounded_down(point.y, point.denominator),
    },
  }
}

fn rounded_down(numerator: Surd, denominator: Integer) -> Int {
  division = numerator.floor().div_rem_floor(denominator) else panic("a denominator is positive")
  division.quotient.to_int() else panic("the land is within the Ints")
}

// Returns -1 if this spot is further left than the other, 1 if it's further right, and otherwise 0.
pub fn Spot.compare_x(self, other: Spot) -> Int {
  if @cell.x < other.cell.x { return -1 }
  if @cell.x > other.cell.x { return 1 }
  @point.x.times(other.point.denominator).compare(other.point.x.times(@point.denominator))
}

// Returns -1 if this spot is lower than the other, 1 if it's higher, and otherwise 0.
pub fn Spot.compare_y(self, other: Spot) -> Int {
  if @cell.y < other.cell.y { return -1 }
  if @cell.y > other.cell.y { return 1 }
  @point.y.times(other.point.denominator).compare(other.point.y.times(@point.denominator))
}

// Says whether the spot is left of a side's line, and not on it.
pub fn Spot.is_left_of(self, side: Side) -> Bool {
  if not @cell.bounds().with_fractions().reaches_line(side) { return side.turn_to(@cell) > 0 }
  @seen_from(side.start).side_of(side.step()) > 0
}

// Says whether the spot is in a disk, and not on its rim.
pub fn Spot.is_inside(self, circle: Circle) -> Bool {
  around = Circle { x: @cell.x, y: @cell.y, radius: 2 }
  lie = relation(around, circle)
  if lie == :apart { return false }
  if lie == :nested and around.radius < circle.radius { return true }

  point = @seen_from(circle.center())
  radius_squared = square(circle.radius).mul(point.denominator).mul(point.denominator)
  room = point.y.squared().times(Integer.from_int(-1)).plus(radius_squared)
  point.x.squared().compare(room) < 0
}

fn Spot.seen_from(self, corner: Corner) -> ExactPoint { @point.moved(corner.to(origin.center())) }
