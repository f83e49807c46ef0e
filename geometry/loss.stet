// What the area at a depth loses when one disk is removed. That's the ground inside the disk that's
// covered by exactly that many disks, and it's measured directly so that no large areas cancel.

import ./area
import ./arrangement { Arrangement, Divider }
import ./span { Span }

// An edge, and which side of it some ground is on. They're packed into one Int, since searching and
// reading these is most of what a small disk's loss costs.
pub type Flank { packed: Int }

fn Flank.new(edge: Int, is_inside: Bool) -> Flank { Flank { packed: 2 * edge + Int(is_inside) } }

fn Flank.edge(self) -> Int { @packed >> 1 }

fn Flank.is_inside(self) -> Bool { @packed & 1 == 1 }

// This leaves the flank packed, since unpacking it would hold up every step of a binary search.
fn Flank.is_before(self, edge: Int) -> Bool { @packed < 2 * edge }

// Returns, for each depth from 1 up, the dividers' flanks that have ground of just that depth. Each
// list is in order of edge.
pub fn flanks_by_depth(arrangement: Arrangement) -> List<List<Flank>> {
  var flanks = List.filled(arrangement.deepest, List<Flank>())
  for divider in arrangement.border_dividers { add_flanks(edit flanks, divider) }
  for divider in arrangement.rim_dividers { add_flanks(edit flanks, divider) }
  flanks
}

fn add_flanks(edit flanks: [List<Flank>], divider: Divider) {
  (inner, outer) = (divider.inner_depth, divider.outer_depth)
  if inner > 0 { flanks[inner - 1].push(Flank(divider.edge, is_inside: true)) }
  if outer > 0 {
    flanks[outer - 1].push(Flank(divider.edge, is_inside: false))
  }
}

// `flanks` is what `flanks_by_depth` returns.
pub fn loss(arrangement: Arrangement, flanks: [List<Flank>], rim: Int, depth: Int) -> F64 {
  if depth > flanks.size { return 0.0 }

  // The ground lies on the left of the edges that have this depth inside them, and on the right of
  // those that have it outside them.
  var forward = List<Int>(), backward = List<Int>()
  visit_within(flanks[depth - 1], arrangement.rims[rim].covered, flank => {
    if flank.is_inside() {
      arrangement.edges.prefetch(flank.edge())  // Or measuring would wait for each edge in turn.
      forward.push(flank.edge())
    } else {
      backward.push(flank.edge())
    }
  })

  // What's outside the disk's own rim isn't in the disk. This has a pass of its own so that the
  // backward edges load from memory together, and don't hold up the search.
  backward.retain(edge => arrangement.edges[edge].course != :counterclockwise(rim))
  area.enclosed(arrangement, forward, backward).area
}

// Visits each flank whose edge is in one of the spans. Both lists are in order, and the spans don't
// overlap, so a search is only needed where some flank lies between one span and the next.
fn visit_within(flanks: [Flank], spans: [Span], visit: fn(Flank)) {
  var next = 0
  for span in spans {
    if next == flanks.size { return }
    if flanks[next].is_before(span.from) {
      next = flanks.partition_point(flank => flank.is_before(span.from))
    }

    while next < flanks.size and flanks[next].is_before(span.to) {
      visit(flanks[next])
      next += 1
    }
  }
}
