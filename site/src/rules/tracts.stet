// Between two paintings, a tract is all the cells that pass the same way and can be reached from
// one another across sides.
import ./grid { Cell, all_cells, cell_count }
import ./ledger { Census, Measure }
import ./territory { Country, Territory }
import ./regions

// `head` is the first of its cells in reading order, and `to` is the country that gets them.
pub data Tract { head: Cell, to: Country, cells: List<Cell> }

pub fn Tract.amount(self, census: Census, measure: Measure) -> Int {
  @cells.sum(cell => Int(census[cell].amount(measure)))
}

pub fn between(before: Territory, after: Territory) -> List<Tract> {
  heads = find_heads(before, after)
  var found = List<Tract>()
  for head in 0..cell_count {
    if heads[head] == head {
      cells = all_cells().filter(cell => heads[cell] == head)
      found.push(Tract { head, to: after[head], cells })
    }
  }

  found
}

pub fn accept(take owners: Territory, chosen: [Tract]) -> Territory {
  for tract in chosen {
    for cell in tract.cells { owners[cell] = tract.to }
  }

  owners
}

// Returns the head of each cell's tract, or none for a cell that doesn't change hands.
fn find_heads(before: Territory, after: Territory) -> List<Cell?> {
  to_aldory = regions.find_heads(:by_sides, only_gains(:aldory, before, after))
  to_brevia = regions.find_heads(:by_sides, only_gains(:brevia, before, after))
  List.filled_by(cell_count, cell => {
    match (before[cell], after[cell]) {
      (:brevia, :aldory) => some(to_aldory[cell])
      (:aldory, :brevia) => some(to_brevia[cell])
      else => none
    }
  })
}

// A map on which this country has just the cells that it gains, so that its patches are its tracts.
fn only_gains(country: Country, before: Territory, after: Territory) -> Territory {
  List.filled_by(cell_count, cell => {
    if before[cell] == country { country.other() } else { after[cell] }
  })
}
