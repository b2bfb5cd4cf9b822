// Ways for tests to make a map.
import random
import ./grid { Cell, cell_at, cell_count, columns, rows }
import ./territory { Country, Territory }

pub fn at(column: Int, row: Int) -> Cell { cell_at(column, row) else panic("off the map") }

// Puts a small drawing in the north-west corner of a map that's otherwise Brevia's.
pub fn sketch(lines: [Str]) -> Territory {
  var owners: Territory = List.filled(cell_count, Country.brevia)
  for row, line in lines {
    for column, symbol in line.bytes {
      if symbol == '#' { owners[at(column, row)] = :aldory }
    }
  }

  owners
}

// Rings within rings, all the way from the rim to the middle.
pub fn rings() -> Territory {
  List.filled_by(cell_count, cell => {
    (column, row) = (cell % columns, cell / columns)
    ring = min(min(column, columns - 1 - column), min(row, rows - 1 - row))
    if ring % 2 == 0 { Country.aldory } else { Country.brevia }
  })
}

// The rings with some cells flipped, which gives anything from deep nesting to pure noise.
pub fn tangle(seed: u32) -> Territory {
  var rng = random.new(seed), owners = rings()
  for _ in 0..1 << rng.below(11) {
    cell = rng.below(cell_count)
    owners[cell] = owners[cell].other()
  }

  owners
}
