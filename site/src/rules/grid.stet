// The map is a grid of square cells, each a kilometer across.

pub const columns = 32
pub const rows = 22
pub const cell_count = columns * rows

// Cells are numbered in reading order, from the north-west corner.
pub type Cell = Int where 0 <= it < cell_count

pub fn column_of(cell: Cell) -> Int { cell % columns }
pub fn row_of(cell: Cell) -> Int { cell / columns }

// Returns none for a place that's off the map.
pub fn cell_at(column: Int, row: Int) -> Cell? {
  if 0 <= column < columns and 0 <= row < rows { row * columns + column } else { none }
}

pub fn all_cells() -> List<Cell> { List.filled_by(cell_count, index => Cell(index)) }

// The rim is the outermost ring of cells.
pub fn is_on_rim(cell: Cell) -> Bool {
  // It's just the cells from which one step leaves the map.
  claim result == any step in [-1, 1] {
    cell_at(column_of(cell) + step, row_of(cell)) is none
      or cell_at(column_of(cell), row_of(cell) + step) is none
  }

  (column, row) = (column_of(cell), row_of(cell))
  column == 0 or column == columns - 1 or row == 0 or row == rows - 1
}

// A place on the grid, which may be beyond the frame.
pub data Spot { column: Int, row: Int }

pub fn spot_of(cell: Cell) -> Spot { Spot { column: column_of(cell), row: row_of(cell) } }
pub fn Spot.cell(self) -> Cell? { cell_at(@column, @row) }

pub fn line_between(from: Cell, to: Cell) -> List<Cell> { spot_of(from).line_to(spot_of(to)) }

// Returns the map's cells on a straight line, from one end to the other. Each shares a side with
// the one before it, so neither a road nor a stroke of paint can slip through a corner.
pub fn Spot.line_to(self, to: Spot) -> List<Cell> {
  (across, down) = (to.column - @column, to.row - @row)
  var line: List<Spot> = [self]
  var spot = self, gone_across = 0, gone_down = 0
  while spot != to {
    if (2 * gone_across + 1) * down.abs() < (2 * gone_down + 1) * across.abs() {
      spot.column += if across > 0 { 1 } else { -1 }
      gone_across += 1
    } else {
      spot.row += if down > 0 { 1 } else { -1 }
      gone_down += 1
    }

    line.push(spot)
  }

  line.filter_map(it => it.cell())
}
