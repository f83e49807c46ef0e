import random
import ./plots { Polygon, box, is_in_plot, land_of, yard }

fn place_of(node: Node) -> Vector {
  Vector { x: F64(node.near.x), y: F64(node.near.y) } + node.offset()
}

test "a cut-out that reaches over the fence makes nodes between corners" {
  land = land_of([box(0, 0, 4, 4), [(3, -1), (6, -1), (6, 5), (5, 5)]])
  expect land.borders.size == 5
  expect land.nodes.map(node => (place_of(node).x, place_of(node).y)).sorted_by(point => point)
    == [(0.0, 0.0), (0.0, 4.0), (10.0 / 3.0, 0.0), (4.0, 2.0), (4.0, 4.0)]
}

test "sides that lie on each other make one border, or none" {
  (fence, house) = (box(0, 0, 9, 9), box(2, 2, 4, 4))
  expect land_of([fence, house, house]).borders.size == 8
  expect land_of([fence, house, box(4, 2, 6, 4)]).borders.size == 10
  expect land_of([fence, fence]).borders == []
}

fn is_on(point: Vector, start: Vector, end: Vector) -> Bool {
  (point - start).cross(end - start).abs() < 1e-9 and (point - start).dot(point - end) < -1e-9
}

test "a side is a border, once, just where it has the land on one hand only" (seed: u64) {
  polygons = yard(seed)
  land = land_of(polygons)
  places = land.nodes.map(place_of)
  for side in land.sides {
    step = Vector { x: F64(side.step().x), y: F64(side.step().y) }
    for part in 0..20 {
      point =
        Vector { x: F64(side.start.x), y: F64(side.start.y) } + step * (F64(part) + 0.4321) / 20.0
      (left, right) = (point + step.perpendicular() * 1e-9, point - step.perpendicular() * 1e-9)
      is_border = is_in_plot(polygons, left.x, left.y) != is_in_plot(polygons, right.x, right.y)
      expect land.borders.count(border => is_on(point, places[border.from], places[border.to]))
        == Int(is_border)
    }
  }

  // Each point is one node, which borders reach as often as they leave it, and never pass through.
  for node, place in places {
    expect places.count(other => (other - place).length() < 1e-9) == 1
    expect land.borders.count(border => border.from == node)
      == land.borders.count(border => border.to == node)
    expect not land.borders.any(border => is_on(place, places[border.from], places[border.to]))
  }
}

test "a probe finds the land, even from a corner or along a side" (seed: u64) {
  polygons = yard(seed)
  var probes = List<Probe>(), wanted = List<Bool>()
  for x in -5..9 {
    for y in -5..9 {
      for (dx, dy) in [(0, -1), (1, 0), (-1, 1), (2, 1)] {
        ahead = Step { x: dx, y: dy }
        probes.push(Probe { corner: Corner { x, y }, ahead, aside: ahead.left() })
        wanted.push(
          is_in_plot(
            polygons,
            F64(x) + 1e-4 * F64(dx) - 1e-8 * F64(dy),
            F64(y) + 1e-4 * F64(dy) + 1e-8 * F64(dx),
          )
        )
      }
    }
  }

  expect land_of(polygons).has_each(probes) == wanted
}

test "hopping from probe to probe counts what each one's own ray does" (seed: u64) {
  var rng = random.new(seed)
  unit = each(1, 1 << 59)
  sides = land_of(yard(seed).map(polygon => polygon.map(((x, y)) => (x * unit, y * unit)))).sides
  probes = List.filled_by(rng.below(40), _ => {
    corner = Corner { x: (rng.below(14) - 5) * unit, y: (rng.below(14) - 5) * unit }
    ahead = sides[rng.below(sides.size)].step()
    Probe { corner, ahead, aside: ahead.left() }
  })

  expect windings(sides, probes) == probes.map(probe => sides.sum(side => probe.crossings(side)))
}
