// A sheet is the map of one stretch of the frontier, as the commission finds it.
import ../rules/grid { Cell, all_cells, cell_at, cell_count, column_of, row_of }
import ../rules/ledger { Census, Plot }
import ../rules/mandate { Mandate }
import ../rules/roads { Road }
import ../rules/territory { Country, Territory }

const residents_per_farm = 6

pub table Ground | title: Str  | symbol: u8 {
  open           | "Open land" | '.'
  farm           | "A farm"    | 'f'
  woods          | "Woods"     | 'T'
  hills          | "Hills"     | '^'
}

pub data Village { name: Text, key cell: Cell, residents: u16 }

pub data Sheet {
  title: Text,
  story: Text,
  mandate: Mandate,
  old_owners: Territory,
  ground: List<Ground>,
  villages: List<Village>,
  roads: List<Road>,
  river: List<Cell>,
  name_spots: List<Cell>,  // Where there's room on the map for a country's name.
}
  where ground.size == cell_count
    and not villages.is_empty()
    and are_apart(villages)
    and have_own_names(villages)
    and roads.all(is_unbroken_path)

// The census would miss a second village on one cell.
fn are_apart(villages: [Village]) -> Bool {
  villages.all(one => villages.count(it => it.cell == one.cell) == 1)
}

// Pieces are named after villages, so a shared name would leave a treaty's clause in doubt.
fn have_own_names(villages: [Village]) -> Bool {
  Set.of(villages.map(it => it.name)).size == villages.size
}

// A road that jumped a cell would miss crossings, and one that doubled back would count some twice.
fn is_unbroken_path(way: Road) -> Bool {
  for at in 1..way.cells.size {
    (from, to) = (way.cells[at - 1], way.cells[at])
    if (column_of(to) - column_of(from)).abs() + (row_of(to) - row_of(from)).abs() != 1 {
      return false
    }
  }

  Set.of(way.cells).size == way.cells.size
}

pub fn Sheet.village_at(self, cell: Cell) -> Village? {
  @villages.first_where(it => it.cell == cell)
}

pub fn Sheet.villages_passing_to(self, country: Country, owners: Territory) -> List<Text> {
  passing = @villages.filter(it => owners[it.cell] == country and @old_owners[it.cell] != country)
  passing.map(it => it.name)
}

pub fn Sheet.plot_at(self, cell: Cell) -> Plot {
  farms = if @ground[cell] == :farm { 1 } else { 0 }
  villagers = Int(@village_at(cell)?.residents else 0)
  Plot { farms: u8(farms), residents: u16(villagers + farms * residents_per_farm) }
}

pub fn Sheet.census(self) -> Census {
  claim every cell: Cell { Int(result[cell].farms) == Int(@ground[cell] == :farm) }

  // Every villager is counted, and so are six residents for each farm.
  claim every cell: Cell {
    villagers = @villages.sum(it => if it.cell == cell { Int(it.residents) } else { 0 })
    Int(result[cell].residents) == villagers + 6 * Int(result[cell].farms)
  }

  all_cells().map(cell => @plot_at(cell))
}

// The rest of this file is for writing sheets down. They're constants, so a slip stops the build.

pub fn read_owners(drawing: Str) -> Territory {
  territory.read(drawing) else panic("a sheet needs an owner for each cell")
}

pub fn read_ground(drawing: Str) -> List<Ground> {
  drawing.bytes.filter_map(symbol => Ground.all.first_where(it => it.symbol == symbol))
}

pub fn village(name: Str, place: (Int, Int), residents: u16) -> Village {
  Village { name, cell: cells_at([place])[0], residents }
}

pub fn road(name: Str, stops: [(Int, Int)]) -> Road { Road.through(name, cells_at(stops)) }

pub fn cells_at(places: [(Int, Int)]) -> List<Cell> {
  places.map(((column, row)) => cell_at(column, row) else panic("that's off the sheet"))
}
