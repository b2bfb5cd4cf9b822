// Where some land lies from the village that's nearest to it.
import ../rules/edges { Heading }
import ../rules/grid { Cell, column_of, row_of }
import ./sheet { Sheet, Village }

// `cell` is the land's nearest to the village, and `heading` is the way to it from there.
pub data Bearing { cell: Cell, heading: Heading, village: Village }

// No village is nearer to any of the land's cells, and ties go to the larger village, and then to
// the northernmost and westernmost cell.
pub spec fn Bearing.is_nearest(self, sheet: Sheet, land: [Cell]) -> Bool {
  sheet.villages.has(@village) and land.has(@cell) and every village in sheet.villages {
    every cell in land {
      (own, other) = (gap(@village.cell, @cell), gap(village.cell, cell))
      own <= other
        and if own == other {
          village.residents <= @village.residents
            and if village == @village {
              (row_of(@cell), column_of(@cell)) <= (row_of(cell), column_of(cell))
            }
        }
    }
  }
}

// The square of the distance between two cells' middles, which is that between their corners.
spec fn gap(a: Cell, b: Cell) -> Int {
  (column_of(b) - column_of(a)) * (column_of(b) - column_of(a))
    + (row_of(b) - row_of(a)) * (row_of(b) - row_of(a))
}

// For someone in the village who faces this way, the cell is further ahead than to either side.
// Facing north or south, it may be just as far.
pub spec fn Bearing.points_true(self) -> Bool {
  (x, y) = (column_of(@cell) - column_of(@village.cell), row_of(@cell) - row_of(@village.cell))
  ahead = x * @heading.dx + y * @heading.dy
  aside = (x * @heading.dy - y * @heading.dx).abs()
  ahead > aside or (ahead == aside and @heading.dx == 0)
}

pub fn Bearing.new(sheet: Sheet, land: [Cell]) -> Bearing {
  claim result.is_nearest(sheet, land) and result.points_true()

  choices = sheet.villages.map(village => bearing_from(village, land))
  choices.min_by(it => (squared_distance(it.village.cell, it.cell), -Int(it.village.residents)))
    else panic("a sheet has a village")
}

// Cells are numbered in reading order, so the lowest is the northernmost and then the westernmost.
fn bearing_from(village: Village, land: [Cell]) -> Bearing {
  cell = land.min_by(it => (squared_distance(village.cell, it), it)) else panic("land has a cell")
  Bearing { cell, heading: heading_between(village.cell, cell), village }
}

fn squared_distance(from: Cell, to: Cell) -> Int {
  (across, down) = (column_of(to) - column_of(from), row_of(to) - row_of(from))
  across * across + down * down
}

fn heading_between(from: Cell, to: Cell) -> Heading {
  (across, down) = (column_of(to) - column_of(from), row_of(to) - row_of(from))
  if across.abs() > down.abs() {
    return if across > 0 { :east } else { :west }
  }

  if down > 0 { :south } else { :north }
}
