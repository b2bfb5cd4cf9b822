// Ways for tests to make a map.
import random
import ./grid { Cell, all_cells, cell_at, cell_count, column_of, columns, is_on_rim, row_of, rows }
import ./territory { Country, Territory }

pub fn at(column: Int, row: Int) -> Cell { cell_at(column, row) else panic("off the map") }

// Puts a small drawing in the north-west corner of a map that's otherwise Brevia's.
pub fn sketch(lines: [Str]) -> Territory {
  var owners: Territory = List.filled(cell_count, Country.brevia)
  for row, line in lines {
    for column, symbol in line.bytes {
      if symbol == '#' { owners[at(column, row)] = :aldory }
    }
  }

  owners
}

// Rings within rings, all the way from the rim to the middle.
pub fn rings() -> Territory {
  List.filled_by(cell_count, cell => {
    (column, row) = (cell % columns, cell / columns)
    ring = min(min(column, columns - 1 - column), min(row, rows - 1 - row))
    if ring % 2 == 0 { Country.aldory } else { Country.brevia }
  })
}

// 150 enclaves of one cell each.
pub fn dots() -> Territory {
  all_cells().map(cell => {
    (x, y) = (column_of(cell), row_of(cell))
    if x % 2 == 1 and y % 2 == 1 and not is_on_rim(cell) { Country.aldory } else { Country.brevia }
  })
}

// The north-west cell is Aldory's.
pub fn chessboard() -> Territory {
  all_cells().map(cell => Country.all[(column_of(cell) + row_of(cell)) % 2])
}

// The rings with some cells flipped, which gives anything from deep nesting to pure noise.
pub fn tangle(seed: u32) -> Territory {
  var rng = random.new(seed), owners = rings()
  for _ in 0..1 << rng.below(11) {
    cell = rng.below(cell_count)
    owners[cell] = owners[cell].other()
  }

  owners
}
