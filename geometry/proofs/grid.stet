// What a grid holds, and why nine cells of each level are enough to search.

part of grid

spec fn lists_levels(levels: [Level], circles: [Circle]) -> Bool {
  (every at in 0..levels.size { not levels[..at].has(levels[at]) })
    and every circle in circles { levels.has(level_of(circle)) }
}

// Each circle's index is in its own cell, once, and there's nothing else in any cell.
spec fn files_each_once(cells: Map<Cell, List<Int>>, circles: [Circle]) -> Bool {
  every cell: Cell {
    every index: Int {
      times_filed(cells, cell, index)
        == once_if(0 <= index < circles.size and home_of(circles[index]) == cell)
    }
  }
}

spec fn times_filed(cells: Map<Cell, List<Int>>, cell: Cell, index: Int) -> Int {
  if cells.get(cell) is some(indexes) { indexes.count_of(index) } else { 0 }
}

spec fn Grid.home(self, index: Int) -> Cell? {
  if 0 <= index < @circles.size { home_of(@circles[index]) } else { none }
}

spec fn is_around(middle: Cell, cell: Cell) -> Bool {
  cell.level == middle.level
    and (cell.column - middle.column).abs() <= 1
    and (cell.row - middle.row).abs() <= 1
}

// Says whether `add_around` has been to a circle's cell by the time that it gets to this one.
spec fn Grid.is_passed(self, index: Int, middle: Cell, column: Int, row: Int) -> Bool {
  @home(index) is some(home)
    and is_around(middle, home)
    and (home.column < column or (home.column == column and home.row < row))
}

spec fn is_searched(circle: Circle, cell: Cell) -> Bool {
  opaque
  cell.level >= level_of(circle) and is_around(cell_of(circle, cell.level), cell)
}

proof fn neighbors_are_searched(circle: Circle, other: Circle) {
  claim if is_larger_neighbor(circle, other) { is_searched(circle, home_of(other)) }

  if is_larger_neighbor(circle, other) {
    reach = circle.radius + other.radius

    // Along each axis, the centers are at most the larger circle's width apart.
    leg_is_shorter(circle.x - other.x, circle.y - other.y, reach)

    // The same goes for y.
    leg_is_shorter(circle.y - other.y, circle.x - other.x, reach)
    cells_are_wide(other, circle.x, other.x)
    cells_are_wide(other, circle.y, other.y)
  }
}

proof fn leg_is_shorter(a: Int, b: Int, c: Int) {
  require c >= 0, a * a + b * b <= c * c

  claim a.abs() <= c
}

proof fn cells_are_wide(circle: Circle, a: Int, b: Int) {
  require (a - b).abs() <= 2 * circle.radius,
    Int.min_value() <= a <= Int.max_value(),
    Int.min_value() <= b <= Int.max_value()

  claim ((a >> level_of(circle)) - (b >> level_of(circle))).abs() <= 1
}
