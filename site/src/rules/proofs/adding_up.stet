// Why each country's tracts add up to what the ledger says that it gains. Each cell that changes
// hands is in just one tract, so adding tract by tract comes to the same as adding cell by cell.
part of tracts

pub proof fn tracts_add_up(
  census: Census,
  before: Territory,
  after: Territory,
  measure: Measure,
  country: Country,
) {
  spec found = between(before, after)
  claim found.sum(it => if it.to == country { it.amount(census, measure) } else { 0 })
    == Ledger(census, before, after).of(measure).side(country).gains

  // What each cell would bring this country, if it changed hands.
  spec gains = all_cells()
    .map(cell => if after[cell] == country { Int(census[cell].amount(measure)) } else { 0 })
  prove every tract in found {
    tract.cells == all_cells().filter(cell => tract.cells.has(cell))
  } by {
    prove every cell: Cell {
      tract.cells.has(cell) == pass_together(before, after, tract.head, cell)
    }

    filter_same(
      all_cells(),
      cell => tract.cells.has(cell),
      cell => pass_together(before, after, tract.head, cell),
    )
  }

  sum_cell_by_cell(found, gains)
  prove every tract in found {
    tract.cells.sum(cell => gains[cell])
      == if tract.to == country { tract.amount(census, measure) } else { 0 }
  }

  prove found.sum(it => if it.to == country { it.amount(census, measure) } else { 0 })
    == found.sum(it => it.cells.sum(cell => gains[cell]))
  prove found.sum(it => it.cells.sum(cell => gains[cell]))
    == all_cells().sum(cell => if before[cell] != after[cell] { gains[cell] } else { 0 })
  prove all_cells().sum(cell => if before[cell] != after[cell] { gains[cell] } else { 0 })
    == range_list(0, cell_count)
      .sum(cell => if before[cell] != after[cell] { gains[cell] } else { 0 })
  prove Ledger(census, before, after).of(measure).records(census, before, after, measure)
  prove Ledger(census, before, after).of(measure).side(country).gains
    == range_list(0, cell_count)
      .sum(cell => if before[cell] != after[cell] { gains[cell] } else { 0 })
}

proof fn sum_cell_by_cell(found: [Tract], amounts: [Int]) {
  require amounts.size == cell_count
  require every tract in found {
    tract.cells == all_cells().filter(cell => tract.cells.has(cell))
  }

  require every cell: Cell { found.count(it => it.cells.has(cell)) <= 1 }
  claim found.sum(it => it.cells.sum(cell => amounts[cell]))
    == all_cells()
      .sum(cell => if found.count(it => it.cells.has(cell)) == 1 { amounts[cell] } else { 0 })

  if found.size > 0 { sum_cell_by_cell(found[..found.size - 1], amounts) }
}
