import random

// The edges are few, so spans are often empty, or start where the last one ends.
test "just the flanks in the spans are visited, once each and in order" (seed: u64) {
  var rng = random.new(seed)
  edges = List.filled_by(rng.below(20), _ => rng.below(20)).sorted()
  flanks = edges.map(edge => Flank(edge, is_inside: rng.below(2) == 1))
  ends = List.filled_by(2 * rng.below(10), _ => rng.below(21)).sorted()
  spans = ends.chunks(2).map(pair => Span { from: pair[0], to: pair[1] })

  var visited = List<Flank>()
  visit_within(flanks, spans, flank => visited.push(flank))
  expect visited == flanks.filter(flank => spans.any(span => span.from <= flank.edge() < span.to))
}
