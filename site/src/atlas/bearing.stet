// Where some land lies from the village that's nearest to it.
import ../rules/edges { Heading }
import ../rules/grid { Cell, column_of, row_of }
import ./sheet { Sheet, Village }

// `cell` is the land's nearest to the village, and `heading` is the way to it from there.
pub data Bearing { cell: Cell, heading: Heading, village: Village }

pub fn Bearing.new(sheet: Sheet, land: [Cell]) -> Bearing {
  choices = sheet.villages.map(village => bearing_from(village, land))
  choices.min_by(it => (squared_distance(it.village.cell, it.cell), -Int(it.village.residents)))
    else panic("a sheet has a village")
}

// Cells are numbered in reading order, so the lowest is the northernmost and then the westernmost.
fn bearing_from(village: Village, land: [Cell]) -> Bearing {
  cell = land.min_by(it => (squared_distance(village.cell, it), it)) else panic("land has a cell")
  Bearing { cell, heading: heading_between(village.cell, cell), village }
}

fn squared_distance(from: Cell, to: Cell) -> Int {
  (across, down) = (column_of(to) - column_of(from), row_of(to) - row_of(from))
  across * across + down * down
}

fn heading_between(from: Cell, to: Cell) -> Heading {
  (across, down) = (column_of(to) - column_of(from), row_of(to) - row_of(from))
  if across.abs() > down.abs() {
    return if across > 0 { :east } else { :west }
  }

  if down > 0 { :south } else { :north }
}
