// The carpet's stitches stand in a grid. Row 0 is its nose, and column 0 is its left edge.

pub const columns = 19
pub const rows = 27
pub const cell_count = columns * rows

// A place in the grid, counted row by row.
pub type Cell = Int where 0 <= it < cell_count

pub const all_cells: List<Cell> = List.filled_by(cell_count, cell => cell)

pub spec fn has_no_repeats(cells: [Cell]) -> Bool {
  every later in 0..cells.size {
    every earlier in 0..later { cells[earlier] != cells[later] }
  }
}

pub fn cells_where(is_wanted: fn(Cell) -> Bool) -> List<Cell> {
  claim every cell: Cell { result.has(cell) == is_wanted(cell) }
  claim has_no_repeats(result)

  List.filled_by(cell_count, cell => Cell(cell)).filter(cell => is_wanted(cell))
}

pub fn column_of(cell: Cell) -> Int { cell % columns }
pub fn row_of(cell: Cell) -> Int { cell / columns }

// It rounds down, so only a whole carpet is 100%.
pub fn percent_of_carpet(stitches: Int) -> Int {
  claim if stitches >= 0 {
    result * cell_count <= stitches * 100 < (result + 1) * cell_count
  }

  stitches * 100 / cell_count
}

pub fn cell_at(column: Int, row: Int) -> Cell? {
  claim (result is none) == not (0 <= column < columns and 0 <= row < rows)
  claim if result is some(cell) { column_of(cell) == column and row_of(cell) == row }

  if 0 <= column < columns and 0 <= row < rows { row * columns + column } else { none }
}

// Stitches hold on to each other side by side, and never by a corner.
pub spec fn touches(a: Cell, b: Cell) -> Bool {
  (column_of(a) - column_of(b)).abs() + (row_of(a) - row_of(b)).abs() == 1
}

pub fn neighbors(cell: Cell) -> List<Cell> {
  claim every other: Cell { result.has(other) == touches(cell, other) }

  var found = List<Cell>()
  if row_of(cell) > 0 { found.push(cell - columns) }
  if column_of(cell) > 0 { found.push(cell - 1) }
  if column_of(cell) < columns - 1 { found.push(cell + 1) }
  if row_of(cell) < rows - 1 { found.push(cell + columns) }
  found
}

expect neighbors(0) == [1, 19]
expect neighbors(37) == [18, 36, 56]
