// Roads, and where they cross the border.
import ./grid { Cell, line_between }
import ./territory { Country, Territory }

// Each cell of a road shares a side with the one before it.
pub data Road { name: Text, cells: List<Cell> }

pub fn Road.through(name: Str, stops: [Cell]) -> Road {
  var cells: List<Cell> = [stops[0]]
  for i in 1..stops.size { cells.extend(line_between(stops[i - 1], stops[i])[1..]) }
  Road { name, cells }
}

pub fn Road.runs_between(self, a: Cell, b: Cell) -> Bool {
  for at in 1..@cells.size {
    step = (@cells[at - 1], @cells[at])
    if step == (a, b) or step == (b, a) { return true }
  }

  false
}

spec fn Road.changes_of_owner(self, owners: Territory) -> Int {
  range_list(1, @cells.size).count(at => owners[@cells[at - 1]] != owners[@cells[at]])
}

// Returns the position in `cells` of each cell that's entered from the other country.
pub fn Road.crossings(self, owners: Territory) -> List<Int> {
  claim every at in 1..@cells.size {
    result.has(at) == (owners[@cells[at - 1]] != owners[@cells[at]])
  }

  claim every at in result { 1 <= at < @cells.size }
  claim every i in 1..result.size { result[i - 1] < result[i] }
  claim result.size == @changes_of_owner(owners)

  var found = List<Int>()
  for at in 1..@cells.size {
    if owners[@cells[at - 1]] != owners[@cells[at]] { found.push(at) }
  }

  found
}

// A road between the two countries has to cross once. Any more is a nuisance.
pub fn Road.crosses_repeatedly(self, owners: Territory) -> Bool {
  claim result == (@changes_of_owner(owners) >= 2)

  @crossings(owners).size > 1
}

// A part of a road that stays in one country, for this many cells.
pub data Stretch { country: Country, length: Int }

pub fn Road.stretches(self, owners: Territory) -> List<Stretch> {
  var found = List<Stretch>(), start = 0
  for end in @crossings(owners) + [@cells.size] {
    found.push(Stretch { country: owners[@cells[start]], length: end - start })
    start = end
  }

  found
}
