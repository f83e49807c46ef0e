// A tree of rectangles over a list of shapes, each of which holds two smaller ones. A search can
// pass over a whole branch at once, so it's quickest if neighbors in the list are near each other.

import ./band { Band }
import ./side { Bounds }
import ./span { Span }

// A span of the list, and the bounds of its shapes. If it has a band, they're within that too.
pub data Branch { span: Span, bounds: Bounds, contents: Contents, band: Box<Band>? = none }
pub type Contents = single | halves(Branch, Branch)

// Makes a branch with no bands. `bounds_at` returns the bounds of the shape at an index.
pub fn Branch.new(span: Span, bounds_at: fn(Int) -> Bounds) -> Branch {
  require span.from < span.to
  decreases span.to - span.from

  if span.size() == 1 {
    return Branch { span, bounds: bounds_at(span.from), contents: :single }
  }

  (first_span, second_span) = span.halves()
  (first, second) = (Branch(first_span, bounds_at), Branch(second_span, bounds_at))
  Branch { span, bounds: first.bounds.union(second.bounds), contents: :halves(first, second) }
}

// Fewer shapes than this are quicker to try than to put bands around.
const fewest_banded = 16

// Gives a band to each branch below this one that bounds can't tell from its other half.
// `band_around` returns a band that holds all of a branch's shapes.
pub fn Branch.add_bands(edit self, band_around: fn(Branch) -> Band) {
  if @span.size() >= fewest_banded and edit @contents is :halves(first, second) {
    if are_tangled(first.bounds, second.bounds) {
      first.band = Box.of(band_around(first))
      second.band = Box.of(band_around(second))
    }

    // allow(may-not-terminate): each call is on half as many shapes.
    first.add_bands(band_around)
    second.add_bands(band_around)
  }
}

// Says whether two rectangles overlap so much that it takes bands to tell their contents apart.
fn are_tangled(a: Bounds, b: Bounds) -> Bool {
  a.overlaps(b.middle().bounds()) and b.overlaps(a.middle().bounds())
}
