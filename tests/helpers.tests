// What the tests of the package's public calls share.

import disks { Coverage, Disk, Loop, Piece, Plot, PlotCoverage, PlotLoop, Point, Polygon }
import ../geometry/circle { Circle }
import ../geometry/samples { circles }

// Labels each disk with its index.
pub fn labeled(all: [Circle]) -> List<Disk> {
  List.filled_by(all.size, at => Disk {
    label: "{at}",
    x: all[at].x,
    y: all[at].y,
    radius: all[at].radius,
  })
}

pub fn cover(triples: [(Int, Int, Int)]) -> Coverage { disks.cover(labeled(circles(triples))) }

// The first polygon is the fence.
pub fn plot_of(polygons: [Polygon]) -> Plot { Plot(polygons[0], polygons[1..]) }

pub fn cover_plot(triples: [(Int, Int, Int)], polygons: [Polygon]) -> PlotCoverage {
  disks.cover_plot(labeled(circles(triples)), plot_of(polygons))
}

// Multiplying by 3 + 4i turns the plane and makes it five times as large.
pub fn moved(x: Int, y: Int, unit: Int) -> (Int, Int) {
  ((3 * x - 4 * y) * unit + 987_654_321_987, (4 * x + 3 * y) * unit - (1 << 60))
}

pub fn moved_circle(circle: Circle, unit: Int) -> Circle {
  (x, y) = moved(circle.x, circle.y, unit)
  Circle { x, y, radius: 5 * circle.radius * unit }
}

pub fn cover_moved(all: [Circle], polygons: [Polygon], unit: Int) -> PlotCoverage {
  disks.cover_plot(
    labeled(all.map(circle => moved_circle(circle, unit))),
    plot_of(polygons.map(polygon => polygon.map(((x, y)) => moved(x, y, unit)))),
  )
}

// Gives a plain loop the form of one on a plot, so that the same helpers serve both.
pub fn as_plot_loop(ring: Loop) -> PlotLoop {
  pieces = ring.arcs.map(arc => Piece.arc(arc, :counterclockwise))
  PlotLoop { pieces, area: ring.area, is_hole: ring.is_hole }
}

pub fn signed_area(ring: PlotLoop) -> F64 {
  if ring.is_hole { -ring.area } else { ring.area }
}

// Describes each loop by its arcs' labels, and then a / for each straight piece. There's a - before
// a clockwise arc, and a ! before a hole.
pub fn shapes(loops: [PlotLoop]) -> List<Text> {
  described = loops.map(ring => {
    var arcs = List<Text>(), straights = ""
    for piece in ring.pieces {
      match piece {
        :arc(arc, :counterclockwise) => arcs.push(arc.disk.label)
        :arc(arc, :clockwise) => arcs.push("-{arc.disk.label}")
        :straight(_, _) => straights.add("/")
      }
    }

    "{if ring.is_hole { "!" } else { "" }}{arcs.sorted().join(" ")}{straights}"
  })

  described.sorted()
}

// Returns a point partway along a piece, or a little to its left.
pub fn point_on(piece: Piece, part: F64, left: F64 = 0.0) -> Point {
  match piece {
    :arc(arc, direction) => {
      angle = arc.start_angle + direction.sign * part * arc.sweep
      radius = F64(arc.disk.radius) - direction.sign * left
      Point { x: F64(arc.disk.x) + radius * angle.cos(), y: F64(arc.disk.y) + radius * angle.sin() }
    }
    :straight(start, end) => {
      (dx, dy, aside) = (end.x - start.x, end.y - start.y, left / distance(start, end))
      Point { x: start.x + part * dx - aside * dy, y: start.y + part * dy + aside * dx }
    }
  }
}

pub fn distance(a: Point, b: Point) -> F64 { (a.x - b.x).hypot(a.y - b.y) }

// Green's theorem, from nothing but what the piece says.
pub fn area_under(piece: Piece) -> F64 {
  (start, end) = (piece.start(), piece.end())
  :arc(arc, direction) = piece else return (start.x * end.y - start.y * end.x) / 2.0
  shift = F64(arc.disk.x) * (end.y - start.y) - F64(arc.disk.y) * (end.x - start.x)
  (F64(arc.disk.radius * arc.disk.radius) * direction.sign * arc.sweep + shift) / 2.0
}

// Counts the disks that a point is in.
pub fn depth_at(all: [Circle], point: Point) -> Int {
  all.count(
    circle => distance(point, Point { x: F64(circle.x), y: F64(circle.y) }) < F64(circle.radius)
  )
}

pub fn is_close(found: F64, wanted: F64, tolerance: F64 = 1e-13) -> Bool {
  (found - wanted).abs() <= tolerance * wanted.abs()
}

// Says whether a number rounds to these six decimals.
pub fn rounds_to(found: F64?, wanted: Str) -> Bool { found.map(n => n.to_fixed(6)) == wanted }
