import big { Integer }
import ./circle { Circle }
import ./fine
import ./places { rim_of, true_place }
import ./plots { awkward_yard, land_of }
import ./samples { awkward, circles, crowd, fan, rosette }

// Returns the sizes of the cycles at each depth.
fn cycle_sizes(all: [Circle]) -> List<List<Int>> {
  arrangement = Arrangement(all)
  var tracer = Tracer(arrangement)
  edges_by_depth(arrangement).map(layer => {
    tracer.trace(arrangement, layer).map(cycle => Int(cycle.size)).sorted()
  })
}

test "two disks that cross have one cycle around both, and one around their lens" {
  expect cycle_sizes(circles([(0, 0, 5), (6, 0, 5)])) == [[2], [2]]
}

test "disks that only touch keep their own cycles" {
  expect cycle_sizes(circles([(0, 0, 1), (2, 0, 1), (0, 2, 1), (2, 2, 1)])) == [[2, 2, 2, 2]]
}

test "a hole that's pinched against the outside is a cycle of its own" {
  expect cycle_sizes(circles([(-5, 0, 5), (5, 0, 5), (0, 8, 5)])) == [[3, 3], [2, 2]]
}

test "slivers that floats can't see are still joined correctly" {
  // The first two nearly coincide and the third nearly touches them, all at the origin, where the
  // ground that's covered twice is pinched.
  n = each(3, 1 << 30)
  (a, b, c) = (n * n - 1, 2 * n, n * n + 1)
  (d, e, f) = ((n + 1) * (n + 1) - 1, 2 * (n + 1), (n + 1) * (n + 1) + 1)
  sizes = cycle_sizes(circles([(a, b, c), (d, e, f), (-a, -b, c), (-d, -e, f)]))
  expect sizes == [[4], [2, 2, 2, 2]]
}

fn expect_simple_cycles(all: [Circle]) {
  arrangement = Arrangement(all)
  var tracer = Tracer(arrangement)
  for layer in edges_by_depth(arrangement) {
    cycles = tracer.trace(arrangement, layer)
    expect cycles.flat_map(cycle => cycle).sorted() == layer
    for cycle in cycles {
      edges = cycle.map(edge => arrangement.edges[edge])
      expect Set.of(edges.map(edge => edge.from)).size == edges.size
      for at, edge in edges { expect edge.to == edges[(at + 1) % edges.size].from }
    }
  }
}

test "every edge is in one cycle, which closes and never touches itself" (seed: u64) {
  expect_simple_cycles(crowd(seed))
}

test "that holds with many circles through one point" { expect_simple_cycles(rosette()) }

// Returns how far left a walk turns between two edges, from -pi for straight back up to pi.
fn true_turn(arrangement: Arrangement, arriving: Edge, leaving: Edge) -> Integer {
  from = true_place(arrangement, rim_of(arriving), arriving.to)
  onto = true_place(arrangement, rim_of(leaving), leaving.from)
  turn = onto.angle().sub(from.angle())
  if fine.is_noise(turn.abs().sub(fine.pi)) { return fine.pi.neg() }
  if turn.abs().compare(fine.pi) < 0 { turn } else { turn.sub(fine.tau.mul_int(turn.sign())) }
}

fn kind_of(turn: Integer) -> Turn {
  if turn == fine.pi.neg() { return :back }
  if fine.is_noise(turn) { :straight } else if turn.negative { :right } else { :left }
}

fn expect_true_turns(all: [Circle]) {
  expect_simple_cycles(all)
  arrangement = Arrangement(all)
  for arriving in arrangement.edges {
    ways = arrangement.edges
      .filter(edge => edge.from == arriving.to)
      .map(edge => (edge, true_turn(arrangement, arriving, edge)))
    for (a, a_turn) in ways {
      expect turn(arrangement, arriving.course, arriving.end_angle, a) == kind_of(a_turn)
      for (b, b_turn) in ways {
        lead = a_turn.sub(b_turn)
        if fine.is_noise(lead) { continue }
        expect is_further_left(arrangement, arriving, a, b) == not lead.negative
      }
    }
  }
}

test "every turn is the true one, however slight it is" (seed: u64) {
  expect_true_turns(awkward(seed))
  expect_true_turns(fan(seed))
}

test "that holds for rims that cross at an angle too small for floats" {
  expect_true_turns(circles([
    (-486498564, 29585106596757760, 29585106596757764),
    (29585106596757760, 486498564, 29585106596757764),
    (-14792552811880320, -243249278, 14792552811880322),
  ]))
}

test "that holds for tangent rims whose floats seem to cross" {
  expect_true_turns(circles([
    (290, 0, 290),
    (160, -384, 416),
    (-21140883055, 50738119332, 54966295943),
    (65970697666560, 35184372088832, 74766790688768),
  ]))
}

// Returns the angle at which an edge heads through one of its ends.
fn true_heading(arrangement: Arrangement, edge: Edge, vertex: Int) -> Integer {
  way = match edge.course.curve() {
    :rim(rim) => {
      radial = true_place(arrangement, rim, vertex)
      sign = if edge.course is :clockwise(_) { -1 } else { 1 }
      fine.Point { x: radial.y.mul_int(-sign), y: radial.x.mul_int(sign) }
    }
    :border(border) => {
      step = arrangement.borders[border].side.step()
      fine.Point { x: fine.of(step.x), y: fine.of(step.y) }
    }
  }

  way.angle()
}

fn expect_true_turns_on(arrangement: Arrangement) {
  for arriving in arrangement.edges {
    before = true_heading(arrangement, arriving, arriving.to)
    for leaving in arrangement.edges {
      if leaving.from != arriving.to { continue }
      turned = true_heading(arrangement, leaving, leaving.from).sub(before)
      leftward = if turned.negative { turned.add(fine.tau) } else { turned }
      wanted: Turn = if fine.is_noise(leftward) or fine.is_noise(leftward.sub(fine.tau)) {
        :straight
      } else if fine.is_noise(leftward.sub(fine.pi)) {
        if [arriving, leaving].any(edge => edge.course is :clockwise(_)) { :tip } else { :back }
      } else if leftward.compare(fine.pi) < 0 {
        :left
      } else {
        :right
      }

      expect turn(arrangement, arriving.course, arriving.end_angle, leaving) == wanted
    }
  }
}

test "on land, every turn is the true one too" (seed: u64) {
  (all, polygons) = awkward_yard(seed)
  expect_true_turns_on(Arrangement(all, land_of(polygons)))
}

test "that holds for a rim and sides that cross at angles too small for floats" {
  n = 1 << 60
  fence = [(-n, -n), (n, -n), (n, each(-1, 1)), (0, 0), (-n, each(-2, 0, 2))]
  expect_true_turns_on(Arrangement(circles([(0, -n, n), (0, -5, 5), (0, 5, 5)]), land_of([fence])))
}
