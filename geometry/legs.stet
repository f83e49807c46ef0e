// A border is split wherever any rim meets it, but a boundary at one depth passes most of those
// places by. So it follows the border in longer legs, or every crossing would cost at every depth.

part of arrangement

// A straight edge, and the layers that follow it. Layer 0 is the boundary at depth 1. In those
// layers, an arc or another border meets it at each end, and nothing does in between.
pub data Leg { edge: Int, layers: Span }

// Each layer's legs come in the same order as the edges that they're made of.
fn Arrangement.add_legs(edit self) {
  count = @edges.partition_point(edge => edge.course is :straight(_))
  stopping = @layers_stopping(@edges[..count])

  // This has the first edge of the leg that each layer is on.
  var firsts = List.filled(@deepest + 1, 0)
  for last in 0..count {
    span = stopping[@edges[last].to]
    var from = span.from
    for alike in firsts[span.from..span.to].chunks_by(first => first) {
      @legs.push(Leg { edge: @join(alike[0], last), layers: Span { from, to: from + alike.size } })
      from += alike.size
    }

    firsts[span.from..span.to].fill(last + 1)
  }
}

// Returns, for each vertex on a border, the layers whose legs end there.
fn Arrangement.layers_stopping(self, straight: [Edge]) -> List<Span> {
  // The nodes are the first vertices, and the others were added along with these edges.
  var spans = List.filled(@nodes.size, Span { from: 0, to: @deepest + 1 })
  for edge in straight {
    if edge.to == spans.size {
      spans.push(Span { from: edge.inner_depth, to: edge.inner_depth })
    }
  }

  for arc in @edges[straight.size..@piece_count] {
    for end in [arc.from, arc.to] {
      if end >= spans.size or arc.inner_depth == 0 { continue }
      edit span = spans[end]
      span = Span { from: min(span.from, arc.outer_depth), to: max(span.to, arc.inner_depth) }
    }
  }

  spans
}

// Returns one edge for those from `first` to `last`. It has the last one's depth, which tells
// covered ground from short ground in any layer that follows them all.
fn Arrangement.join(edit self, first: Int, last: Int) -> Int {
  if first == last { return last }
  @edges.push(Edge { ..@edges[last], from: @edges[first].from })
  @edges.size - 1
}
