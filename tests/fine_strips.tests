// A slow, plain way to measure a plot of any size, however close the calls are.
//
// Like the small model, it cuts the plane into vertical strips in which nothing starts, ends or
// crosses, but in fine arithmetic. It never has to decide whether two points are the same.

import big { Integer }
import ../geometry/circle { Circle }
import ../geometry/fine { Point, of, places, ratio, whole }
import ../geometry/plots { Polygon }
import ../geometry/samples { corners }
import ../geometry/side { Side }

// A part of the plot, and the disks that cover it.
pub data Cell { disks: List<Int>, area: Integer }

// A curve across a strip: its height in the middle, the area under it, and what it's the edge of.
data Layer { height: Integer, under: Integer, shape: Shape }
type Shape = disk(Int) | polygon(Int)

fn sides_of(polygon: Polygon) -> List<Side> {
  all = corners(polygon)
  List.filled_by(all.size, at => Side { start: all[at], end: all[(at + 1) % all.size] })
}

fn run_of(side: Side) -> Integer { whole(i128(side.end.x) - side.start.x) }

fn rise_of(side: Side) -> Integer { whole(i128(side.end.y) - side.start.y) }

// The side's line is y * run = x * rise + intercept.
fn intercept_of(side: Side) -> Integer {
  run_of(side).mul_int(side.start.y).sub(rise_of(side).mul_int(side.start.x))
}

fn cuts(circles: [Circle], sides: [Side]) -> List<Integer> {
  var xs = sides.map(side => of(side.start.x))
  for a in sides {
    for b in sides {
      closing = rise_of(a).mul(run_of(b)).sub(rise_of(b).mul(run_of(a)))
      lead = intercept_of(b).mul(run_of(a)).sub(intercept_of(a).mul(run_of(b)))
      if not closing.is_zero() { xs.push(ratio(lead, closing)) }
    }
  }

  for circle in circles {
    xs.extend([of(i128(circle.x) - circle.radius), of(i128(circle.x) + circle.radius)])
    pairs = circles.filter_map(other => fine.crossings(circle, other))
      + sides.filter_map(side => fine.line_crossings(circle, side))
    for (a, b) in pairs { xs.extend([a.x.add(of(circle.x)), b.x.add(of(circle.x))]) }
  }

  xs.sort_with((a, b) => a.compare(b) < 0)
  xs
}

// Returns the point of a circle's upper half, as seen from its center.
fn top_at(circle: Circle, x: Integer) -> Point {
  run = x.sub(of(circle.x))
  Point { x: run, y: of(circle.radius).pow(2).sub(run.pow(2)).magnitude.sqrt().to_integer() }
}

fn half_integral(circle: Circle, x: Integer) -> Integer {
  top = top_at(circle, x)
  top.x.mul(top.y).shr(places).sub(whole(circle.radius).pow(2).mul(top.angle())).shr(1)
}

fn layers_of(circles: [Circle], polygons: [Polygon], left: Integer, right: Integer) -> List<Layer> {
  (middle, width) = (left.add(right).shr(1), right.sub(left))
  var layers = List<Layer>()
  for disk, circle in circles {
    if middle.sub(of(circle.x)).abs().compare(of(circle.radius)) >= 0 { continue }
    half = half_integral(circle, right).sub(half_integral(circle, left))
    for sign in [-1, 1] {
      layers.push(Layer {
        height: of(circle.y).add(top_at(circle, middle).y.mul_int(sign)),
        under: width.mul_int(circle.y).add(half.mul_int(sign)),
        shape: :disk(disk),
      })
    }
  }

  for index, polygon in polygons {
    for side in sides_of(polygon) {
      if middle.compare(of(side.start.x)) == middle.compare(of(side.end.x)) { continue }
      height = ratio(
        middle.mul(rise_of(side)).add(intercept_of(side).shl(places)),
        run_of(side).shl(places),
      )
      layers.push(Layer { height, under: height.mul(width).shr(places), shape: :polygon(index) })
    }
  }

  layers.sort_with((a, b) => a.height.compare(b.height) < 0)
  layers
}

// The first polygon is the fence.
pub fn cells(circles: [Circle], polygons: [Polygon]) -> List<Cell> {
  xs = cuts(circles, polygons.flat_map(sides_of).filter(side => side.start != side.end))
  var all = List<Cell>()
  for strip in 1..xs.size {
    if fine.is_noise(xs[strip].sub(xs[strip - 1])) { continue }
    layers = layers_of(circles, polygons, xs[strip - 1], xs[strip])
    var within = Set<Shape>()
    for at, layer in layers {
      if within.has(layer.shape) {
        _ = within.swap_remove(layer.shape)
      } else {
        _ = within.add(layer.shape)
      }

      if within.filter(shape => shape is :polygon(_)) != Set.of([Shape.polygon(0)]) { continue }
      all.push(Cell {
        disks: within.filter_map(shape => if shape is :disk(disk) { disk } else { none }),
        area: layers[at + 1].under.sub(layer.under),
      })
    }
  }

  all
}

pub fn area(all: [Cell], is_wanted: fn(Cell) -> Bool) -> F64 {
  var total = of(0)
  for cell in all {
    if is_wanted(cell) { total = total.add(cell.area) }
  }

  if fine.is_noise(total) { 0.0 } else { fine.to_float(total) }
}
