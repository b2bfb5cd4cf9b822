// Where the map's names go, so that they can be read.
import ../atlas/sheet { Sheet }
import ../rules/grid { Cell, all_cells, cell_at, column_of, columns, line_between, row_of }
import ../rules/territory { Country, Territory }

// A country's name is five cells wide, and needs them all. Returns the middle one.
pub fn country_spot(sheet: Sheet, owners: Territory, country: Country) -> Cell? {
  usual = sheet.name_spots.first_where(spot => has_room(owners, country, spot))
  if usual is not none { return usual }
  clutter = clutter_for(country, sheet, owners)

  // What lies under the name counts three times as much as what's beside it.
  all_cells().filter(spot => has_room(owners, country, spot)).min_by(spot => {
    2 * clutter[spot - 2..spot + 3].sum() + cells_around(spot, 3).sum(cell => clutter[cell])
  })
}

fn has_room(owners: Territory, country: Country, spot: Cell) -> Bool {
  2 <= column_of(spot) < columns - 2 and not owners[spot - 2..spot + 3].has(country.other())
}

// How much each cell would get in the way of this country's name.
fn clutter_for(country: Country, sheet: Sheet, owners: Territory) -> List<Int> {
  var clutter =
    all_cells().map(cell => Int(sheet.ground[cell] != :open) + 2 * Int(owners[cell] != country))
  for cell in sheet.roads.flat_map(road => road.cells) { clutter[cell] += 1 }
  for at in 1..sheet.river.size {
    for cell in line_between(sheet.river[at - 1], sheet.river[at]) { clutter[cell] += 1 }
  }

  for cell in sheet.villages.flat_map(it => cells_around(it.cell, 1)) { clutter[cell] += 5 }
  clutter
}

// The cells within `reach` columns and one row.
fn cells_around(middle: Cell, reach: Int) -> List<Cell> {
  var cells = List<Cell>()
  for down in -1..=1 {
    for across in -reach..=reach {
      if cell_at(column_of(middle) + across, row_of(middle) + down) is some(cell) {
        cells.push(cell)
      }
    }
  }

  cells
}
