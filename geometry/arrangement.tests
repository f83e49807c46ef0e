import big { Integer }
import ./fine
import ./places { rim_of, true_place }
import ./plots { Polygon, box, is_in_plot, land_of, yard }
import ./samples { awkward, circles, crowd, rosette }

fn depths(triples: [(Int, Int, Int)]) -> List<(Int, Int)> {
  Arrangement(circles(triples)).rim_dividers.map(one => (one.outer_depth, one.inner_depth))
}

test "each divider of a rim knows how deep it lies" {
  expect depths([(0, 0, 5)]) == [(0, 1)]
  expect depths([(0, 0, 5), (0, 0, 5)]) == [(0, 2)]
  expect depths([(0, 0, 5), (1, 0, 2)]) == [(1, 2), (0, 1)]
  expect depths([(0, 0, 5), (3, 0, 2)]) == [(1, 2), (0, 1)]
  expect depths([(0, 0, 5), (6, 0, 5)]) == [(0, 1), (1, 2), (1, 2), (0, 1)]
  expect depths([(0, 0, 0)]) == []
}

test "circles through one point share a vertex, and a miss by one makes three" {
  unit = each(1, 1 << 59)
  miss = each(0, 1)
  arrangement = Arrangement(circles([
    (5 * unit, 0, 5 * unit),
    (-3 * unit, 4 * unit, 5 * unit),
    (-3 * unit, -4 * unit, 5 * unit + miss),
  ]))

  expect arrangement.vertices.size == if miss == 0 { 4 } else { 6 }
}

fn point_at(circle: Circle, angle: F64) -> Vector {
  center(circle) + Vector { x: angle.cos(), y: angle.sin() } * F64(circle.radius)
}

fn center(circle: Circle) -> Vector { Vector { x: F64(circle.x), y: F64(circle.y) } }

fn expect_spans_in_order(arrangement: Arrangement) {
  for rim in arrangement.rims {
    expect rim.covered.flat_map(span => [span.from, span.to]).is_sorted()
  }
}

fn expect_sound(all: [Circle]) {
  arrangement = Arrangement(all)
  expect_spans_in_order(arrangement)
  places = List.filled_by(
    arrangement.vertices.size,
    at => center(arrangement.anchor(at)) + arrangement.vertices[at].offset,
  )
  expect arrangement.rim_dividers.size == arrangement.edges.size
  for divider in arrangement.rim_dividers {
    edge = arrangement.edges[divider.edge]
    circle = arrangement.rims[rim_of(edge)].circle
    expect edge.end_angle - edge.start_angle > 1e-9
    expect (point_at(circle, edge.start_angle) - places[edge.from]).length() < 1e-12
    expect (point_at(circle, edge.end_angle) - places[edge.to]).length() < 1e-12

    middle = point_at(circle, (edge.start_angle + edge.end_angle) / 2.0)
    covering =
      all.count(other => other != circle and (middle - center(other)).length() < F64(other.radius))
    expect divider.outer_depth == covering
    expect divider.inner_depth == covering + all.count(other => other == circle)
  }
}

test "edges end at their vertices, and their depths are those of their middles" (seed: u64) {
  expect_sound(crowd(seed))
}

test "that holds with many circles through one point" { expect_sound(rosette()) }

// Each rim has to stop once at each different point where another meets it, in order of angle.
fn expect_true_order(all: [Circle]) {
  arrangement = Arrangement(all)
  for index, rim in arrangement.rims {
    var wanted = List<Integer>()
    for other in arrangement.rims {
      (enters, leaves) = fine.crossings(rim.circle, other.circle) else continue
      for angle in [enters.angle(), leaves.angle()] {
        if not wanted.any(seen => fine.is_noise(seen.sub(angle))) { wanted.push(angle) }
      }
    }

    if wanted.is_empty() { wanted.push(fine.of(0)) }
    wanted.sort_with((a, b) => a.compare(b) < 0)
    edges = arrangement.rim_dividers
      .map(divider => arrangement.edges[divider.edge])
      .filter(edge => rim_of(edge) == index)
    expect edges.size == wanted.size
    for at, edge in edges {
      expect fine.is_noise(true_place(arrangement, index, edge.from).angle().sub(wanted[at]))
      expect edge.to == edges[(at + 1) % edges.size].from
    }
  }
}

test "a rim's edges are in their true order, however short they are" (seed: u64) {
  expect_true_order(awkward(seed))
}

test "that holds for rims of very different sizes through one point" {
  expect_true_order(circles([
    (290, 0, 290),
    (160, -384, 416),
    (-21140883055, 50738119332, 54966295943),
    (65970697666560, 35184372088832, 74766790688768),
  ]))
}

test "that holds where floats put one point at two angles, 1.8e-15 apart" {
  expect_true_order(circles([
    (995691125009377, 1533988714130664, 1828803486299905),
    (1363008748643008, -3062489107422456, 3352108647099400),
    (30521455890347415, -98396421009304888, 103021429504287113),
  ]))
}

// Returns the middle of an edge, and a small step toward its inside.
fn middle_of(arrangement: Arrangement, edge: Edge) -> (Vector, Vector) {
  match edge.course {
    :counterclockwise(rim) => {
      circle = arrangement.rims[rim].circle
      middle = point_at(circle, (edge.start_angle + edge.end_angle) / 2.0)
      (middle, (center(circle) - middle) * 1e-12)
    }
    :clockwise(_) => {
      (middle, outward) = middle_of(arrangement, edge.reversed())
      (middle, -outward)
    }
    :straight(_) => {
      ends = [edge.from, edge.to].map(
        at => center(arrangement.anchor(at)) + arrangement.vertices[at].offset
      )
      ((ends[0] + ends[1]) / 2.0, (ends[1] - ends[0]).perpendicular().normalize_or_zero() * 1e-12)
    }
  }
}

fn is_covered(circle: Circle, point: Vector) -> Bool {
  (point - center(circle)).length() < F64(circle.radius)
}

fn depth_at(polygons: [Polygon], all: [Circle], point: Vector) -> Int {
  if not is_in_plot(polygons, point.x, point.y) { return 0 }
  all.count(circle => is_covered(circle, point))
}

fn expect_sound_on(polygons: [Polygon], all: [Circle]) {
  arrangement = Arrangement(all, land_of(polygons))
  expect_spans_in_order(arrangement)
  for divider in arrangement.border_dividers + arrangement.rim_dividers {
    (middle, inward) = middle_of(arrangement, arrangement.edges[divider.edge])
    expect depth_at(polygons, all, middle - inward) == divider.outer_depth
    expect depth_at(polygons, all, middle + inward) == divider.inner_depth
    for rim in arrangement.rims {
      expect rim.covered.count(span => span.from <= divider.edge < span.to)
        == Int(is_covered(rim.circle, middle + inward))
    }
  }

  // A clockwise leg is in the layers that are short on its left, and covered on its right.
  for leg in arrangement.short_legs {
    if arrangement.edges[leg.edge].course is :straight(_) { continue }
    (middle, inward) = middle_of(arrangement, arrangement.edges[leg.edge])
    expect depth_at(polygons, all, middle + inward) == leg.layers.from
    expect depth_at(polygons, all, middle - inward) == leg.layers.to
  }

  // No point is two vertices.
  places = List.filled_by(
    arrangement.vertices.size,
    at => center(arrangement.anchor(at)) + arrangement.vertices[at].offset,
  )
  for place in places {
    expect places.count(other => (other - place).length() < 1e-11) == 1
  }
}

test "on land, each divider knows the depths beside it and the disks over it" (seed: u64) {
  expect_sound_on(yard(seed), crowd(seed))
}

test "that holds with many circles and borders through one point" {
  expect_sound_on([box(-9, -9, 9, 9), box(0, 0, 3, 3), [(0, 0), (-4, -3), (-3, -4)]], rosette())
}

test "each layer follows every border in legs that end just where something meets them" (
  seed: u64,
) {
  arrangement = Arrangement(crowd(seed), land_of(yard(seed)))
  (edges, node_count) = (arrangement.edges, arrangement.nodes.size)
  (straight, arcs) = (arrangement.border_dividers, arrangement.rim_dividers)
  expect straight.all(one => edges[one.edge].course is :straight(_))
  expect arcs.all(one => edges[one.edge].course is :counterclockwise(_))
  for layer in 0..=arrangement.deepest {
    met = Set.of(arcs
      .filter(arc => arc.outer_depth <= layer < arc.inner_depth)
      .flat_map(arc => [edges[arc.edge].from, edges[arc.edge].to]))
    for (legs, is_deep) in [(arrangement.covered_legs, true), (arrangement.short_legs, false)] {
      followed = legs
        .filter(leg => leg.layers.from <= layer < leg.layers.to)
        .map(leg => edges[leg.edge])
        .filter(edge => edge.course is :straight(_))
      parts =
        straight.filter(one => (one.inner_depth > layer) == is_deep).map(one => edges[one.edge])
      firsts = parts.filter(edge => edge.from < node_count or met.has(edge.from))
      lasts = parts.filter(edge => edge.to < node_count or met.has(edge.to))
      expect followed.map(edge => (edge.from, edge.course))
        == firsts.map(edge => (edge.from, edge.course))
      expect followed.map(edge => edge.to) == lasts.map(edge => edge.to)
    }
  }
}
