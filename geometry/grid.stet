// Finds the circles that a circle may meet, without trying every pair.
//
// There's one grid for each size of circle, with cells a power of two wide and wider than the
// circle. Whatever meets a circle and is no larger has its center in the same cell or the next.

import ./circle { Circle }

// A cell is 2^level wide.
type Level = Int where 0 <= it <= 63
data Cell { level: Level, column: Int, row: Int }

pub type Grid { levels: List<Level>, cells: Map<Cell, List<Int>> }

pub fn Grid.new(circles: [Circle]) -> Grid {
  var grid = Grid { levels: [], cells: Map() }
  for index, circle in circles {
    level = level_of(circle)
    _ = grid.levels.push_unique(level)
    grid.cells.get_or_insert(cell_of(circle, level), []).push(index)
  }

  grid
}

// Visits the index of every circle that's at least as large as this one, and whose disk shares a
// point with it. It may visit others too, but none twice.
pub fn Grid.visit_larger_near(self, circle: Circle, visit: fn(Int)) {
  for level in @levels {
    if level < level_of(circle) { continue }
    home = cell_of(circle, level)
    for column in home.column - 1..=home.column + 1 {
      for row in home.row - 1..=home.row + 1 {
        if @cells.get(Cell { level, column, row }) is some(indexes) {
          for index in indexes { visit(index) }
        }
      }
    }
  }
}

// The very largest circles are wider than a cell of level 63, but all of that level's cells are
// next to each other.
fn level_of(circle: Circle) -> Level { min(circle.radius.bit_width() + 1, 63) }

fn cell_of(circle: Circle, level: Level) -> Cell {
  Cell { level, column: circle.x >> level, row: circle.y >> level }
}
