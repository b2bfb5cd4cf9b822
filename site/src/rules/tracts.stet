// Between two paintings, a tract is all the cells that pass the same way and can be reached from
// one another across sides.
import ./grid { Cell, all_cells, cell_count }
import ./ledger { Census, Ledger, Measure }
import ./territory { Country, Territory }
import ./regions { Trail, are_joined }

part proofs/adding_up

// `head` is the first of its cells in reading order, and `to` is the country that gets them.
pub data Tract { head: Cell, to: Country, cells: List<Cell> } where cells.size <= cell_count

pub fn Tract.amount(self, census: Census, measure: Measure) -> Int {
  claim never panics

  @cells.sum(cell => Int(census[cell].amount(measure)))
}

// Whether there's a way from one cell to the other, across sides, on which every cell changes hands
// as the first does.
spec fn pass_together(before: Territory, after: Territory, from: Cell, to: Cell) -> Bool {
  opaque
  any trail: Trail {
    trail.leads(:by_sides, from, to)
      and every cell in trail.cells { before[cell] != after[cell] and after[cell] == after[from] }
  }
}

spec fn is_whole_tract(before: Territory, after: Territory, tract: Tract) -> Bool {
  tract.cells == all_cells().filter(cell => pass_together(before, after, tract.head, cell))
    and tract.cells.has(tract.head)
    and every cell in tract.cells { tract.head <= cell and after[cell] == tract.to }
}

pub fn between(before: Territory, after: Territory) -> List<Tract> {
  claim never panics
  claim terminates

  // Every cell on which the paintings differ is in exactly one tract, and no other cell is in any.
  claim every cell: Cell {
    result.count(it => it.cells.has(cell)) == Int(before[cell] != after[cell])
  }

  claim every tract in result { is_whole_tract(before, after, tract) }
  claim every i in 1..result.size { result[i - 1].head < result[i].head }

  heads = find_heads(before, after)
  var found = List<Tract>()
  for head in 0..cell_count {
    invariant every cell: Cell {
      found.count(it => it.cells.has(cell)) == Int(heads[cell] is some(first) and first < head)
    }

    if heads[head] == head {
      cells = all_cells().filter(cell => heads[cell] == head)
      found.push(Tract { head, to: after[head], cells })
    }
  }

  found
}

pub fn accept(owners: Territory, chosen: [Tract]) -> Territory {
  List.filled_by(
    cell_count,
    cell => chosen.first_where(it => it.cells.has(cell))?.to else owners[cell],
  )
}

// The cells of these tracts that go to this country.
pub fn cells_to(country: Country, chosen: [Tract]) -> List<Cell> {
  claim every cell: Cell {
    result.has(cell) == any tract in chosen { tract.to == country and tract.cells.has(cell) }
  }

  chosen.filter(it => it.to == country).flat_map(it => it.cells)
}

// Accepting any of the tracts changes each of their cells to the offer's owner, and no other cell.
pub proof fn accepting_changes_just_those(mine: Territory, theirs: Territory, chosen: [Tract]) {
  require every tract in chosen { between(mine, theirs).has(tract) }
  claim every cell: Cell {
    if any tract in chosen { tract.cells.has(cell) } {
      accept(mine, chosen)[cell] == theirs[cell] and theirs[cell] != mine[cell]
    } else {
      accept(mine, chosen)[cell] == mine[cell]
    }
  }
}

// The cells that the map marks for a country are just those that accepting would pass to it.
pub proof fn marking_shows_what_passes(mine: Territory, theirs: Territory, chosen: [Tract]) {
  require every tract in chosen { between(mine, theirs).has(tract) }
  claim every country: Country {
    every cell: Cell {
      cells_to(country, chosen).has(cell)
        == (mine[cell] != country and accept(mine, chosen)[cell] == country)
    }
  }

  accepting_changes_just_those(mine, theirs, chosen)
}

// Returns the head of each cell's tract, or none for a cell that doesn't change hands.
fn find_heads(before: Territory, after: Territory) -> List<Cell?> {
  claim result.size == cell_count
  claim every cell: Cell { (result[cell] is none) == (before[cell] == after[cell]) }
  claim every cell: Cell {
    if result[cell] is some(head) {
      head <= cell and result[head] == head and after[head] == after[cell]
    }
  }

  claim every a: Cell {
    every b: Cell {
      if before[a] != after[a] {
        (result[a] == result[b]) == pass_together(before, after, a, b)
      }
    }
  }

  proof patches_are_tracts(:aldory, before, after)
  proof patches_are_tracts(:brevia, before, after)
  to_aldory = regions.find_heads(:by_sides, only_gains(:aldory, before, after))
  to_brevia = regions.find_heads(:by_sides, only_gains(:brevia, before, after))
  List.filled_by(cell_count, cell => {
    match (before[cell], after[cell]) {
      (:brevia, :aldory) => some(to_aldory[cell])
      (:aldory, :brevia) => some(to_brevia[cell])
      else => none
    }
  })
}

// A map on which this country has just the cells that it gains, so that its patches are its tracts.
fn only_gains(country: Country, before: Territory, after: Territory) -> Territory {
  List.filled_by(cell_count, cell => {
    if before[cell] == country { country.other() } else { after[cell] }
  })
}

proof fn patches_are_tracts(country: Country, before: Territory, after: Territory) {
  claim every a: Cell {
    every b: Cell {
      if before[a] != country and after[a] == country {
        are_joined(:by_sides, only_gains(country, before, after), a, b)
          == pass_together(before, after, a, b)
      }
    }
  }
}
