import ./circle { Circle }
import ./samples { circles, crowd, rosette }

// Returns the sizes of the cycles at each depth.
fn cycle_sizes(all: [Circle]) -> List<List<Int>> {
  arrangement = Arrangement(all)
  var tracer = Tracer(arrangement)
  edges_by_depth(arrangement).map(layer => {
    tracer.trace(arrangement, layer).map(cycle => Int(cycle.size)).sorted()
  })
}

test "two disks that cross have one cycle around both, and one around their lens" {
  expect cycle_sizes(circles([(0, 0, 5), (6, 0, 5)])) == [[2], [2]]
}

test "disks that only touch keep their own cycles" {
  expect cycle_sizes(circles([(0, 0, 1), (2, 0, 1), (0, 2, 1), (2, 2, 1)])) == [[2, 2, 2, 2]]
}

test "a hole that's pinched against the outside is a cycle of its own" {
  expect cycle_sizes(circles([(-5, 0, 5), (5, 0, 5), (0, 8, 5)])) == [[3, 3], [2, 2]]
}

test "slivers that floats can't see are still joined correctly" {
  // The first two nearly coincide and the third nearly touches them, all at the origin, where the
  // ground that's covered twice is pinched.
  n = each(3, 1 << 30)
  (a, b, c) = (n * n - 1, 2 * n, n * n + 1)
  (d, e, f) = ((n + 1) * (n + 1) - 1, 2 * (n + 1), (n + 1) * (n + 1) + 1)
  sizes = cycle_sizes(circles([(a, b, c), (d, e, f), (-a, -b, c), (-d, -e, f)]))
  expect sizes == [[4], [2, 2, 2, 2]]
}

fn expect_simple_cycles(all: [Circle]) {
  arrangement = Arrangement(all)
  var tracer = Tracer(arrangement)
  for layer in edges_by_depth(arrangement) {
    cycles = tracer.trace(arrangement, layer)
    expect cycles.flat_map(cycle => cycle).sorted() == layer
    for cycle in cycles {
      edges = cycle.map(edge => arrangement.edges[edge])
      expect Set.of(edges.map(edge => edge.from)).size == edges.size
      for at, edge in edges { expect edge.to == edges[(at + 1) % edges.size].from }
    }
  }
}

test "every edge is in one cycle, which closes and never touches itself" (seed: u64) {
  expect_simple_cycles(crowd(seed))
}

test "that holds with many circles through one point" { expect_simple_cycles(rosette()) }
