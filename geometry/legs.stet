// The edges that boundaries follow on land, where dividers won't do.
//
// A border is split wherever any rim meets it, but a boundary at one depth passes most of those
// places by. So it follows the border in longer legs, or every crossing would cost at every depth.
// And short ground lies outside the disks that bound it, so it follows their rims in reverse.

part of arrangement

// An edge, and the layers whose boundary follows it.
pub data Leg { edge: Int, layers: Span }

fn Arrangement.add_legs(edit self) {
  @add_straight_legs()
  @add_clockwise_legs()
}

// In each of its layers, a straight leg has an arc or another border meeting it at each end, and
// nothing in between. A layer's legs come in the same order as the dividers that they're made of.
fn Arrangement.add_straight_legs(edit self) {
  stopping = @layers_stopping()

  // This has the first divider of the leg that each layer is on.
  var firsts = List.filled(@deepest + 1, 0)
  for at in 0..@border_dividers.size {
    last = @border_dividers[at]
    span = stopping[@edges[last.edge].to] else panic("a border's dividers end on it")
    var from = span.from
    for alike in firsts[span.from..span.to].chunks_by(first => first) {
      @add_straight_leg(@border_dividers[alike[0]], last, Span { from, to: from + alike.size })
      from += alike.size
    }

    firsts[span.from..span.to].fill(at + 1)
  }
}

// Returns, for each vertex, the layers whose straight legs end there, or none if it's on no border.
fn Arrangement.layers_stopping(self) -> List<Span?> {
  // Every layer stops at a node. Anywhere else on a border, it takes an arc to stop one.
  var spans: List<Span?> = List.filled(@vertices.size, none)
  for divider in @border_dividers {
    end = @edges[divider.edge].to
    spans[end] = if @vertices[end].place is :node(_) {
      Span { from: 0, to: @deepest + 1 }
    } else {
      Span { from: divider.inner_depth, to: divider.inner_depth }
    }
  }

  for arc in @rim_dividers {
    if arc.inner_depth == 0 { continue }
    for end in [@edges[arc.edge].from, @edges[arc.edge].to] {
      if edit spans[end] is some(span) {
        span = Span { from: min(span.from, arc.outer_depth), to: max(span.to, arc.inner_depth) }
      }
    }
  }

  spans
}

// Joins the dividers from `first` to `last` into one leg for these layers.
fn Arrangement.add_straight_leg(edit self, first: Divider, last: Divider, layers: Span) {
  edge = if first.edge == last.edge {
    last.edge
  } else {
    @add_edge(Edge { ..@edges[last.edge], from: @edges[first.edge].from })
  }

  // No arc of these layers meets the leg midway. So in each, the ground beside it is all covered or
  // all short, and any one divider tells which.
  covered = Span { from: layers.from, to: min(layers.to, last.inner_depth) }
  short = Span { from: max(layers.from, last.inner_depth), to: layers.to }
  if covered.size() > 0 { @covered_legs.push(Leg { edge, layers: covered }) }
  if short.size() > 0 { @short_legs.push(Leg { edge, layers: short }) }
}

fn Arrangement.add_clockwise_legs(edit self) {
  for at in 0..@rim_dividers.size {
    arc = @rim_dividers[at]
    if arc.inner_depth == 0 { continue }
    @short_legs.push(Leg { edge: @add_edge(@edges[arc.edge].reversed()), layers: arc.layers() })
  }
}
