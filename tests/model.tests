// A slow, plain way to measure small disks, which shares nothing with the package.
//
// It cuts the plane into vertical strips in which no circle starts, ends or crosses another. In a
// strip, the circles' upper and lower halves are stacked, and the cell between two is integrated.

import ../geometry/circle { Circle }

// The upper (1) or lower (-1) half of a circle.
data Half { circle: Circle, sign: F64, disk: Int }

pub data Cell { left: F64, right: F64, floor: Half, ceiling: Half, disks: List<Int> }

fn Half.height(self, x: F64) -> F64 { F64(@circle.y) + @sign * @rise(x) }

fn Half.rise(self, x: F64) -> F64 {
  run = x - F64(@circle.x)
  max((F64(@circle.radius) - run) * (F64(@circle.radius) + run), 0.0).sqrt()
}

fn Half.integral(self, x: F64) -> F64 {
  run = x - F64(@circle.x)
  sector = F64(@circle.radius * @circle.radius) * run.atan2(@rise(x))
  F64(@circle.y) * x + @sign * (run * @rise(x) + sector) / 2.0
}

fn Cell.area(self) -> F64 {
  @ceiling.integral(@right)
    - @ceiling.integral(@left)
    - @floor.integral(@right)
    + @floor.integral(@left)
}

fn cuts(circles: [Circle]) -> List<F64> {
  var xs = List<F64>()
  for a in circles {
    xs.extend([F64(a.x - a.radius), F64(a.x + a.radius)])
    for b in circles {
      (dx, dy) = (F64(b.x - a.x), F64(b.y - a.y))
      distance = dx.hypot(dy)
      if distance == 0.0 { continue }
      along =
        (distance * distance + F64(a.radius * a.radius - b.radius * b.radius)) / (2.0 * distance)
      across_squared = F64(a.radius * a.radius) - along * along
      if across_squared < -1e-9 { continue }
      across = if across_squared < 1e-9 { 0.0 } else { across_squared.sqrt() }
      xs.push(F64(a.x) + (along * dx + across * dy) / distance)
    }
  }

  var distinct = List<F64>()
  for x in xs.sorted_by(x => x) {
    if distinct.last() is some(last) and x - last < 1e-11 { continue }
    distinct.push(x)
  }

  distinct
}

// Returns every cell that some disk covers, strip by strip from the left.
pub fn cells(circles: [Circle]) -> List<Cell> {
  xs = cuts(circles)
  var all = List<Cell>()
  for strip in 1..xs.size {
    (left, right) = (xs[strip - 1], xs[strip])
    middle = (left + right) / 2.0
    var halves = List<Half>(), disks = List<Int>()
    for disk, circle in circles {
      if (middle - F64(circle.x)).abs() >= F64(circle.radius) { continue }
      for sign in [-1.0, 1.0] { halves.push(Half { circle, sign, disk }) }
    }

    halves.sort_by(half => half.height(middle))
    for at, floor in halves {
      if floor.sign < 0.0 {
        disks.push(floor.disk)
      } else {
        disks.retain(disk => disk != floor.disk)
      }

      if disks.is_empty() { continue }
      ceiling = halves[at + 1]
      if ceiling.circle == floor.circle and ceiling.sign == floor.sign { continue }
      all.push(Cell { left, right, floor, ceiling, disks })
    }
  }

  all
}

pub fn max_depth(all: [Cell]) -> Int { all.map(cell => cell.disks.size).max() else 0 }

pub fn area(all: [Cell], depth: Int) -> F64 {
  var total = 0.0
  for cell in all {
    if cell.disks.size >= depth { total += cell.area() }
  }

  total
}

// Counts the separate pieces of ground at a depth. Pieces that share only a point are separate.
pub fn piece_count(all: [Cell], depth: Int) -> Int {
  var unreached = all.filter(cell => cell.disks.size >= depth), count = 0
  while unreached.pop() is some(first) {
    count += 1
    var frontier: List<Cell> = [first]
    while frontier.pop() is some(cell) {
      frontier.append(unreached.filter(other => adjoins(cell, other) or adjoins(other, cell)))
      unreached.retain(other => not (adjoins(cell, other) or adjoins(other, cell)))
    }
  }

  count
}

// Says whether b lies on top of a, or shares more than a point of a's right side.
fn adjoins(a: Cell, b: Cell) -> Bool {
  if a.left == b.left {
    return a.ceiling.circle == b.floor.circle and a.ceiling.sign == b.floor.sign
  }

  if a.right != b.left { return false }
  x = a.right
  min(a.ceiling.height(x), b.ceiling.height(x)) - max(a.floor.height(x), b.floor.height(x)) > 1e-6
}
