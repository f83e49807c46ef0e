// Finds the shapes that a side may meet, without trying them all. The grid can't do that, since a
// side can be long and thin. So this puts near shapes together, and makes branches of them.

import ./band { Band }
import ./branch { Branch }
import ./side { Bounds, Side }
import ./span { Span }

// `order` has the shapes' indexes, and each branch holds a span of it.
pub type Tree { root: Branch?, pub readonly order: List<Int> }

// Each shape is known by the index of its bounds.
pub fn Tree.new(shapes: [Bounds]) -> Tree {
  if shapes.is_empty() { return Tree { root: none, order: [] } }
  whole = Span { from: 0, to: shapes.size }
  var order = List.filled_by(shapes.size, index => index)
  sort_into_halves(shapes, edit order, whole)
  Tree { root: Branch(whole, at => shapes[order[at]]), order }
}

// Halves a span's shapes across the way that their middles are most spread out, and then does the
// same for each half.
fn sort_into_halves(shapes: [Bounds], edit order: [Int], span: Span) {
  decreases span.to - span.from

  if span.size() < 2 { return }
  edit indexes = order[span.from..span.to]
  var middles = shapes[indexes[0]].middle().bounds()
  for index in indexes { middles = middles.union(shapes[index].middle().bounds()) }
  spread = middles.low.to(middles.high)
  indexes.sort_by_int(index => {
    middle = shapes[index].middle()
    if spread.x >= spread.y { middle.x } else { middle.y }
  })

  (first, second) = span.halves()
  sort_into_halves(shapes, edit order, first)
  sort_into_halves(shapes, edit order, second)
}

// Makes a tree whose searches can also pass over sides that only their bounds would suggest.
pub fn Tree.of_sides(sides: [Side]) -> Tree {
  var tree = Tree(sides.map(side => side.bounds()))
  ends = tree.order.flat_map(index => [sides[index].start.bounds(), sides[index].end.bounds()])
  if edit tree.root is some(root) {
    root.add_bands(half => Band.around(ends[2 * half.span.from..2 * half.span.to], half.bounds))
  }

  tree
}

// Returns each shape whose bounds overlap `within` and reach the side's line. A tree `of_sides`
// may leave out those that the side doesn't meet.
pub fn Tree.along(self, side: Side, within: Bounds) -> List<Int> {
  var found = List<Int>()
  if @root is some(root) { search(root, side, within, edit found) }
  for edit shape in found { shape = @order[shape] }
  found
}

// Adds the places in `order` of the shapes that `along` returns.
fn search(branch: Branch, side: Side, within: Bounds, edit found: List<Int>) {
  if not branch.bounds.overlaps(within) or not branch.bounds.reaches_line(side) { return }
  if branch.band is some(around) and around.misses(side) { return }
  match branch.contents {
    :single => found.push(branch.span.from)
    :halves(first, second) => {
      search(first, side, within, edit found)
      search(second, side, within, edit found)
    }
  }
}

// Cuts `order` into groups, and returns those whose bounds are wanted. A group is a single shape,
// or else shapes whose joint bounds are uniform. Bounds that hold wanted ones have to be wanted.
pub fn Tree.groups(
  self,
  is_wanted: fn(Bounds) -> Bool,
  is_uniform: fn(Bounds) -> Bool,
) -> List<Span> {
  var groups = List<Span>()
  if @root is some(root) { add_groups(root, is_wanted, is_uniform, edit groups) }
  groups
}

fn add_groups(
  branch: Branch,
  is_wanted: fn(Bounds) -> Bool,
  is_uniform: fn(Bounds) -> Bool,
  edit groups: List<Span>,
) {
  if not is_wanted(branch.bounds) { return }
  if branch.contents is :halves(first, second) and not is_uniform(branch.bounds) {
    add_groups(first, is_wanted, is_uniform, edit groups)
    add_groups(second, is_wanted, is_uniform, edit groups)
  } else {
    groups.push(branch.span)
  }
}
