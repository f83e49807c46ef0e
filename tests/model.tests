// A slow, plain way to measure small disks, which shares nothing with the package.
//
// It cuts the plane into vertical strips in which no circle or side starts, ends or crosses
// another. In a strip, the sides and the circles' upper and lower halves are stacked, and the cell
// between two is integrated.

import ../geometry/circle { Circle }
import ../geometry/plots { Polygon, is_in_plot }

// The upper (1) or lower (-1) half of a circle.
data Half { circle: Circle, sign: F64 }

// The line y = (slope * x + intercept) / scale, in lowest terms.
data Line { slope: Int, intercept: Int, scale: Int }

type Curve = half(Half) | line(Line)

pub data Cell { left: F64, right: F64, floor: Curve, ceiling: Curve, disks: List<Int> }

fn Line.height(self, x: F64) -> F64 { (F64(@slope) * x + F64(@intercept)) / F64(@scale) }

fn Curve.height(self, x: F64) -> F64 {
  match self {
    :half(half) => half.height(x)
    :line(line) => line.height(x)
  }
}

fn Curve.integral(self, x: F64) -> F64 {
  match self {
    :half(half) => half.integral(x)
    :line(line) => x * line.height(x / 2.0)
  }
}

// Returns the line of each side that isn't vertical.
fn lines_of(polygons: [Polygon]) -> List<Line> {
  var lines = List<Line>()
  for polygon in polygons {
    for at, (x1, y1) in polygon {
      (x2, y2) = polygon[(at + 1) % polygon.size]
      if x1 == x2 { continue }
      common = (y2 - y1).gcd(x2 - x1) * (x2 - x1).sign()
      (slope, scale) = ((y2 - y1) / common, (x2 - x1) / common)
      _ = lines.push_unique(Line { slope, intercept: y1 * scale - x1 * slope, scale })
    }
  }

  lines
}

fn cuts_along(a: Line, lines: [Line], circles: [Circle]) -> List<F64> {
  var xs = List<F64>()
  for b in lines {
    closing = a.slope * b.scale - b.slope * a.scale
    if closing != 0 {
      xs.push(F64(b.intercept * a.scale - a.intercept * b.scale) / F64(closing))
    }
  }

  for circle in circles {
    lift = a.slope * circle.x + a.intercept - circle.y * a.scale
    length_squared = a.slope * a.slope + a.scale * a.scale
    rest = circle.radius * circle.radius * length_squared - lift * lift
    if rest < 0 { continue }
    for root in [-F64(rest).sqrt(), F64(rest).sqrt()] {
      xs.push(F64(circle.x) + (F64(a.scale) * root - F64(a.slope * lift)) / F64(length_squared))
    }
  }

  xs
}

fn Half.height(self, x: F64) -> F64 { F64(@circle.y) + @sign * @rise(x) }

fn Half.rise(self, x: F64) -> F64 {
  run = x - F64(@circle.x)

  // At the circle's ends, the root would turn the least rounding into a gap that seems real.
  if F64(@circle.radius) - run.abs() < 1e-13 { return 0.0 }
  ((F64(@circle.radius) - run) * (F64(@circle.radius) + run)).sqrt()
}

fn Half.integral(self, x: F64) -> F64 {
  run = x - F64(@circle.x)
  sector = F64(@circle.radius * @circle.radius) * run.atan2(@rise(x))
  F64(@circle.y) * x + @sign * (run * @rise(x) + sector) / 2.0
}

fn Cell.area(self) -> F64 {
  @ceiling.integral(@right)
    - @ceiling.integral(@left)
    - @floor.integral(@right)
    + @floor.integral(@left)
}

fn cuts(circles: [Circle], polygons: [Polygon]) -> List<F64> {
  var xs = polygons.flat_map(polygon => polygon.map(corner => F64(corner.0)))
  lines = lines_of(polygons)
  for line in lines { xs.append(cuts_along(line, lines, circles)) }
  for a in circles {
    xs.extend([F64(a.x - a.radius), F64(a.x + a.radius)])
    for b in circles {
      (dx, dy) = (F64(b.x - a.x), F64(b.y - a.y))
      distance = dx.hypot(dy)
      if distance == 0.0 { continue }
      along =
        (distance * distance + F64(a.radius * a.radius - b.radius * b.radius)) / (2.0 * distance)
      across_squared = F64(a.radius * a.radius) - along * along
      if across_squared < -1e-9 { continue }
      across = if across_squared < 1e-9 { 0.0 } else { across_squared.sqrt() }
      xs.push(F64(a.x) + (along * dx + across * dy) / distance)
    }
  }

  var distinct = List<F64>()
  for x in xs.sorted_by(x => x) {
    if distinct.last() is some(last) and x - last < 1e-11 { continue }
    distinct.push(x)
  }

  distinct
}

// Returns every cell of a plot, strip by strip from the left. The first polygon is the fence. With
// no polygons, it returns every cell that some disk covers.
pub fn cells(circles: [Circle], polygons: [Polygon] = []) -> List<Cell> {
  xs = cuts(circles, polygons)
  var all = List<Cell>()
  for strip in 1..xs.size {
    (left, right) = (xs[strip - 1], xs[strip])
    middle = (left + right) / 2.0
    var curves = lines_of(polygons).map(line => (Curve.line(line), -1)), disks = List<Int>()
    for disk, circle in circles {
      if (middle - F64(circle.x)).abs() >= F64(circle.radius) { continue }
      for sign in [-1.0, 1.0] { curves.push((:half(Half { circle, sign }), disk)) }
    }

    curves.sort_by(((curve, _)) => curve.height(middle))
    for at in 1..curves.size {
      ((floor, disk), (ceiling, _)) = (curves[at - 1], curves[at])
      if floor is :half(half) {
        if half.sign < 0.0 { disks.push(disk) } else { disks.retain(other => other != disk) }
      }

      y = (floor.height(middle) + ceiling.height(middle)) / 2.0
      counts = if polygons.is_empty() {
        not disks.is_empty()
      } else {
        is_in_plot(polygons, middle, y)
      }

      if counts and ceiling != floor { all.push(Cell { left, right, floor, ceiling, disks }) }
    }
  }

  all
}

pub fn max_depth(all: [Cell]) -> Int { all.map(cell => cell.disks.size).max() else 0 }

pub fn area(all: [Cell], depth: Int) -> F64 {
  var total = 0.0
  for cell in all {
    if cell.disks.size >= depth { total += cell.area() }
  }

  total
}

// Counts the separate pieces of ground at a depth.
pub fn piece_count(all: [Cell], depth: Int) -> Int {
  piece_areas(all.filter(cell => cell.disks.size >= depth)).size
}

// Returns the area of each separate piece of some ground. Pieces that share only a point are
// separate.
pub fn piece_areas(all: [Cell]) -> List<F64> {
  var unreached = copy all, areas = List<F64>()
  while unreached.pop() is some(first) {
    var frontier: List<Cell> = [first], total = 0.0
    while frontier.pop() is some(cell) {
      total += cell.area()
      frontier.append(unreached.filter(other => adjoins(cell, other) or adjoins(other, cell)))
      unreached.retain(other => not (adjoins(cell, other) or adjoins(other, cell)))
    }

    areas.push(total)
  }

  areas
}

// Says whether b lies on top of a, or shares more than a point of a's right side.
fn adjoins(a: Cell, b: Cell) -> Bool {
  if a.left == b.left { return a.ceiling == b.floor }
  if a.right != b.left { return false }
  x = a.right
  min(a.ceiling.height(x), b.ceiling.height(x)) - max(a.floor.height(x), b.floor.height(x)) > 1e-11
}
