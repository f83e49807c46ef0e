// Finds the circles that a circle may meet, without trying every pair.
//
// There's one grid for each size of circle, with cells a power of two wide and wider than the
// circle. Whatever meets a circle and is no larger has its center in the same cell or the next.

part proofs/grid

import ./circle { Circle, true_relation }

// A cell is 2^level wide.
type Level = Int where 0 <= it <= 63
data Cell { level: Level, column: Int, row: Int }

pub type Grid {
  pub readonly circles: ProofOnly<List<Circle>>,
  levels: List<Level>,
  cells: Map<Cell, List<Int>>,
}
  claim @circles.size <= Size.max_items()
  claim lists_levels(@levels, @circles)
  claim files_each_once(@cells, @circles)

pub fn Grid.new(circles: [Circle]) -> Grid {
  claim result.circles == circles

  var levels = List<Level>(), cells = Map<Cell, List<Int>>()
  for index, circle in circles {
    invariant files_each_once(cells, circles[..index])

    _ = levels.push_unique(level_of(circle))
    cells.get_or_insert(home_of(circle), []).push(index)
  }

  Grid { circles: proof_only(circles), levels, cells }
}

// Returns the index of every circle that's at least as large as this one, and whose disk shares a
// point with it. It may return others too, but none twice.
pub fn Grid.larger_near(self, circle: Circle) -> List<Int> {
  claim every index: Int {
    result.count_of(index) <= once_if(0 <= index < @circles.size)
  }

  claim every index, other in @circles {
    if is_larger_neighbor(circle, other) { result.count_of(index) == 1 }
  }

  var found = List<Int>()
  for at, level in @levels {
    invariant every index: Int {
      found.count_of(index) == once_if(
        @home(index) is some(home) and is_searched(circle, home) and @levels[..at].has(home.level)
      )
    }

    if level >= level_of(circle) { @add_around(cell_of(circle, level), edit found) }
  }

  prove every index, other in @circles {
    if is_larger_neighbor(circle, other) { found.count_of(index) == 1 }
  } by {
    neighbors_are_searched(circle, other)
  }

  found
}

pub spec fn once_if(holds: Bool) -> Int {
  if holds { 1 } else { 0 }
}

spec fn is_larger_neighbor(circle: Circle, other: Circle) -> Bool {
  opaque
  other.radius >= circle.radius and true_relation(circle, other) != :apart
}

// Adds the circles in a cell and in the eight around it.
fn Grid.add_around(self, middle: Cell, edit found: List<Int>) {
  claim every index: Int {
    found.count_of(index) - (old found).count_of(index)
      == once_if(@home(index) is some(home) and is_around(middle, home))
  }

  for column in middle.column - 1..middle.column + 2 {
    invariant every index: Int {
      found.count_of(index) - (old found).count_of(index)
        == once_if(@is_passed(index, middle, column, middle.row - 1))
    }

    for row in middle.row - 1..middle.row + 2 {
      invariant every index: Int {
        found.count_of(index) - (old found).count_of(index)
          == once_if(@is_passed(index, middle, column, row))
      }

      if @cells.get(Cell { ..middle, column, row }) is some(indexes) { found.extend(indexes) }
    }
  }
}

// The very largest circles are wider than a cell of level 63, but all of that level's cells are
// next to each other.
fn level_of(circle: Circle) -> Level { min(circle.radius.bit_width() + 1, 63) }

fn cell_of(circle: Circle, level: Level) -> Cell {
  Cell { level, column: circle.x >> level, row: circle.y >> level }
}

fn home_of(circle: Circle) -> Cell { cell_of(circle, level_of(circle)) }
