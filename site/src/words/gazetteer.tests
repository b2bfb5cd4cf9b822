// Slow, plain lists of a map's enclaves, scraps and tracts, which use none of the code that finds
// or names them.
import ../atlas/sheet { Sheet }
import ../rules/territory { Territory }

pub data Entry { name: Text, owner: Text, host: Text, depth: Int, cells: List<Int> }

pub fn enclaves_on(map: Sheet, owners: Territory) -> List<Entry> {
  (labels, listed) = (label_cells(owners, contacts), places_listed(map, owners))
  nests_in(labels).map(it => Entry {
    name: name_in(listed, piece_place(map, owners, labels, it.label)),
    owner: owners[it.label].title,
    host: name_in(listed, piece_place(map, owners, labels, it.host)),
    depth: it.depth,
    cells: every_cell.filter(cell => labels[cell] == it.label),
  })
}

data Nest { label: Int, host: Int, depth: Int }

// Works inward from the rim. A piece is surrounded by the one that it's first reached from.
fn nests_in(labels: [Int]) -> List<Nest> {
  var reached = Set.of(rim.map(cell => labels[cell])).keys().map(label => (label, 0))
  var nests = List<Nest>(), next = 0
  while next < reached.size {
    (host, depth) = reached[next]
    for (outer, inner) in contacts {
      label = labels[inner]
      if labels[outer] != host or reached.any(it => it.0 == label) { continue }
      reached.push((label, depth + 1))
      nests.push(Nest { label, host, depth: depth + 1 })
    }

    next += 1
  }

  nests.sorted_by(it => it.label)
}

pub data Scrap { name: Text, owner: Text, cells: List<Int> }

pub fn scraps_on(map: Sheet, owners: Territory) -> List<Scrap> {
  (pieces, patches) = (label_cells(owners, contacts), label_cells(owners, sides))
  listed = places_listed(map, owners)
  firsts_of_scraps(map, owners, pieces, patches).map(first => Scrap {
    name: name_in(listed, local_place(map, patches, first)),
    owner: owners[first].title,
    cells: every_cell.filter(cell => patches[cell] == first),
  })
}

fn firsts_of_scraps(map: Sheet, owners: Territory, pieces: [Int], patches: [Int]) -> List<Int> {
  every_cell.filter(cell => patches[cell] == cell).filter(first => {
    leads_home = rim.any(cell => patches[cell] == first and map.old_owners[cell] == owners[first])
    is_in_enclave = rim.all(cell => pieces[cell] != pieces[first])
    not leads_home and not is_in_enclave
  })
}

// All that the Enclaves tab lists.
fn places_listed(map: Sheet, owners: Territory) -> List<Place> {
  (pieces, patches) = (label_cells(owners, contacts), label_cells(owners, sides))
  nested = nests_in(pieces).flat_map(it => [it.label, it.host])
  nested.map(label => piece_place(map, owners, pieces, label))
    + firsts_of_scraps(map, owners, pieces, patches).map(first => local_place(map, patches, first))
}

pub data Tract { name: Text, to: Text, cells: List<Int>, farms: Int, residents: Int }

pub fn tracts_on(map: Sheet, before: Territory, after: Territory) -> List<Tract> {
  labels = label_cells(after, sides.filter(((a, b)) => before[a] == before[b]))
  firsts = every_cell.filter(cell => labels[cell] == cell and before[cell] != after[cell])
  listed = firsts.map(first => local_place(map, labels, first))
  firsts.map(first => {
    cells = every_cell.filter(cell => labels[cell] == first)
    farms = cells.count(cell => map.ground[cell] == :farm)
    villagers = map.villages.filter(it => labels[it.cell] == first).sum(it => Int(it.residents))
    Tract {
      name: name_in(listed, local_place(map, labels, first)),
      to: after[first].title,
      cells,
      farms,
      residents: villagers + 6 * farms,
    }
  })
}

// Labels each cell with the first that it's joined to, by way of these pairs.
fn label_cells(owners: Territory, pairs: [(Int, Int)]) -> List<Int> {
  joins = pairs.filter(((a, b)) => owners[a] == owners[b])
  var labels = List.filled_by(704, cell => cell)
  while joins.any(((a, b)) => labels[a] != labels[b]) {
    for (a, b) in joins { labels[b] = min(labels[a], labels[b]) }
  }

  labels
}

// What land is called if it's alone, and the reference that tells it from others of that name.
data Place { words: Text, reference: Text = "" }

fn name_in(listed: [Place], place: Place) -> Text {
  references = Set.of(listed.filter(it => it.words == place.words).map(it => it.reference))
  if references.size == 1 { place.words } else { "{place.words} ({place.reference})" }
}

fn piece_place(map: Sheet, owners: Territory, labels: [Int], label: Int) -> Place {
  own = rim.count(cell => labels[cell] == label)
  others = rim.count(cell => labels[cell] != label and owners[cell] == owners[label])
  if own > others { return Place { words: "Mainland {owners[label].title}" } }
  local_place(map, labels, label)
}

fn local_place(map: Sheet, labels: [Int], label: Int) -> Place {
  villages = map.villages.sorted_by(it => -Int(it.residents))
  for village in villages {
    if labels[village.cell] == label { return Place { words: village.name } }
  }

  // Tries the larger villages first, and the cells from the north-west, and keeps the first best.
  land = every_cell.filter(cell => labels[cell] == label)
  var place = Place { words: "" }, shortest = 100.0
  for village in villages {
    for cell in land {
      (east, north) = (cell % 32 - village.cell % 32, village.cell / 32 - cell / 32)
      distance = F64(east * east + north * north).sqrt()
      if distance >= shortest { continue }
      shortest = distance
      place = Place {
        words: "Land {direction(east, north)} of {village.name}",
        reference: "{cell % 32} E, {21 - cell / 32} N",
      }
    }
  }

  place
}

fn direction(east: Int, north: Int) -> Str {
  if north >= east.abs() { return "north" }
  if -north >= east.abs() { return "south" }
  if east > 0 { "east" } else { "west" }
}

const every_cell: List<Int> = List.filled_by(704, cell => cell)
const rim = every_cell.filter(cell => (cell % 32 is 0 | 31) or (cell / 32 is 0 | 21))
const contacts = list_contacts()
const sides = contacts.filter(((a, b)) => a % 32 == b % 32 or a / 32 == b / 32)

// Each two cells that touch, both ways round.
fn list_contacts() -> List<(Int, Int)> {
  var pairs = List<(Int, Int)>()
  for cell in every_cell {
    for (across, down) in [(1, 0), (0, 1), (1, 1)] {
      other = cell + across + 32 * down
      if cell % 32 + across < 32 and other < 704 { pairs.extend([(cell, other), (other, cell)]) }
    }
  }

  pairs
}
