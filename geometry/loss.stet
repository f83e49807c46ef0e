// What the area at a depth loses when one disk is removed. That's the ground inside the disk that's
// covered by exactly that many disks, and it's measured directly so that no large areas cancel.

import ./area
import ./arrangement { Arrangement }
import ./span { Span }

// Returns, for each depth from 1 up, the indexes of the dividers that have ground of just that
// depth beside them. Each list is in order.
pub fn dividers_by_depth(arrangement: Arrangement) -> List<List<Int>> {
  var by_depth = List.filled(arrangement.deepest, List<Int>())
  for index, divider in arrangement.dividers {
    if divider.inner_depth > 0 { by_depth[divider.inner_depth - 1].push(index) }
    if divider.outer_depth > 0 { by_depth[divider.outer_depth - 1].push(index) }
  }

  by_depth
}

// `by_depth` is what `dividers_by_depth` returns.
pub fn loss(arrangement: Arrangement, by_depth: [List<Int>], rim: Int, depth: Int) -> F64 {
  if depth > by_depth.size { return 0.0 }

  // The ground lies on the left of the dividers that have this depth inside them, and on the right
  // of those that have it outside them. What's outside the disk's own rim isn't in the disk.
  var forward = List<Int>(), backward = List<Int>()
  for span in arrangement.rims[rim].covered {
    for index in part_within(by_depth[depth - 1], span) {
      divider = arrangement.dividers[index]
      if divider.inner_depth == depth {
        forward.push(divider.edge)
      } else if arrangement.edges[divider.edge].course != :counterclockwise(rim) {
        backward.push(divider.edge)
      }
    }
  }

  area.enclosed(arrangement, forward, backward).area
}

fn part_within(indexes: [Int], span: Span) -> [Int] {
  rest = indexes[indexes.partition_point(index => index < span.from)..]
  rest[..rest.find_where(index => index >= span.to) else rest.size]
}
