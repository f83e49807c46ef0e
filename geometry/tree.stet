// Finds the shapes that a side may meet, without trying them all. The grid can't do that, since a
// side can be long and thin. So this is a tree of rectangles, each of which holds two smaller ones.

import ./band { Band, are_tangled }
import ./side { Bounds, Side }
import ./span { Span }

// `order` has the shapes' indexes, with those of each branch together.
pub type Tree { root: Branch?, pub readonly order: List<Int> }

data Branch { bounds: Bounds, size: Int, contents: Contents, band: Box<Band>? = none }
type Contents = shape(Int) | halves(Branch, Branch)

// Each shape is known by the index of its bounds.
pub fn Tree.new(shapes: [Bounds]) -> Tree {
  var indexes = List.filled_by(shapes.size, index => index)
  root: Branch? = if shapes.is_empty() { none } else { branch_of(shapes, edit indexes) }
  Tree { root, order: indexes }
}

fn branch_of(shapes: [Bounds], edit indexes: [Int]) -> Branch {
  require indexes.size > 0
  decreases indexes.size

  if indexes is [only] {
    return Branch { bounds: shapes[only], size: 1, contents: :shape(only) }
  }

  // The shapes are halved across the way that their middles are most spread out.
  var middles = shapes[indexes[0]].middle().bounds()
  for index in indexes { middles = middles.union(shapes[index].middle().bounds()) }
  spread = middles.low.to(middles.high)
  indexes.sort_by_int(index => {
    middle = shapes[index].middle()
    if spread.x >= spread.y { middle.x } else { middle.y }
  })

  half = indexes.size / 2
  first = branch_of(shapes, edit indexes[..half])
  second = branch_of(shapes, edit indexes[half..])
  Branch {
    bounds: first.bounds.union(second.bounds),
    size: indexes.size,
    contents: :halves(first, second),
  }
}

// Makes a tree whose searches can also pass over sides that only their bounds would suggest.
pub fn Tree.of_sides(sides: [Side]) -> Tree {
  var tree = Tree(sides.map(side => side.bounds()))
  ends = tree.order.flat_map(index => [sides[index].start.bounds(), sides[index].end.bounds()])
  if edit tree.root is some(root) { root.add_bands(ends) }
  tree
}

// `ends` has both ends of each of the branch's sides.
fn Branch.add_bands(edit self, ends: [Bounds]) {
  if @size >= band.fewest and edit @contents is :halves(first, second) {
    (first_ends, second_ends) = (ends[..2 * first.size], ends[2 * first.size..])
    if are_tangled(first.bounds, second.bounds) {
      first.band = Box.of(Band.around(first_ends, first.bounds))
      second.band = Box.of(Band.around(second_ends, second.bounds))
    }

    // allow(may-not-terminate): each call is on half as many sides.
    first.add_bands(first_ends)
    second.add_bands(second_ends)
  }
}

// Returns each shape whose bounds overlap `within` and reach the side's line. A tree `of_sides`
// may leave out those that the side doesn't meet.
pub fn Tree.along(self, side: Side, within: Bounds) -> List<Int> {
  var found = List<Int>()
  if @root is some(root) { root.search(side, within, edit found) }
  found
}

fn Branch.search(self, side: Side, within: Bounds, edit found: List<Int>) {
  if not @bounds.overlaps(within) or not @bounds.reaches_line(side) { return }
  if @band is some(around) and around.misses(side) { return }
  match @contents {
    :shape(index) => found.push(index)
    :halves(first, second) => {
      first.search(side, within, edit found)
      second.search(side, within, edit found)
    }
  }
}

// Cuts `order` into runs, and returns where each starts. A run is a single shape, or else shapes
// whose joint bounds are `is_uniform`.
pub fn Tree.runs(self, is_uniform: fn(Bounds) -> Bool) -> List<Int> {
  var starts = List<Int>()
  if @root is some(root) { root.add_runs(0, is_uniform, edit starts) }
  starts
}

fn Branch.add_runs(self, start: Int, is_uniform: fn(Bounds) -> Bool, edit starts: List<Int>) {
  if @contents is :halves(first, second) and not is_uniform(@bounds) {
    first.add_runs(start, is_uniform, edit starts)
    second.add_runs(start + first.size, is_uniform, edit starts)
  } else {
    starts.push(start)
  }
}

// Returns those of the `runs` whose bounds overlap `wanted`.
pub fn Tree.spans_within(self, wanted: Bounds, is_uniform: fn(Bounds) -> Bool) -> List<Span> {
  var spans = List<Span>()
  if @root is some(root) { root.add_spans(0, wanted, is_uniform, edit spans) }
  spans
}

fn Branch.add_spans(
  self,
  from: Int,
  wanted: Bounds,
  is_uniform: fn(Bounds) -> Bool,
  edit spans: List<Span>,
) {
  if not @bounds.overlaps(wanted) { return }
  if @contents is :halves(first, second) and not is_uniform(@bounds) {
    first.add_spans(from, wanted, is_uniform, edit spans)
    second.add_spans(from + first.size, wanted, is_uniform, edit spans)
  } else {
    spans.push(Span { from, to: from + @size })
  }
}
