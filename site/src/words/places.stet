// What the commission calls the places on a sheet.
import ../atlas/appraisal { Appraisal }
import ../atlas/bearing { Bearing }
import ../atlas/sheet { Sheet }
import ../rules/edges { Corner }
import ../rules/enclaves { Enclave }
import ../rules/grid { Cell, all_cells, column_of, is_on_rim, row_of, rows }
import ../rules/pieces { Pieces }
import ../rules/territory { Territory }
import ../rules/tracts { Tract }

pub const no_break_space = "\u{a0}"

// A grid reference counts kilometers east and north from the south-west corner of the map.
// It's kept on one line.
pub fn reference(corner: Corner) -> Text {
  "{corner.x} E, {rows - corner.y} N".replace(" ", no_break_space)
}

// As on a surveyor's map, a cell goes by its own south-west corner.
pub fn cell_reference(cell: Cell) -> Text {
  reference(Corner { x: column_of(cell), y: row_of(cell) + 1 })
}

pub fn describe_cell(sheet: Sheet, owners: Territory, cell: Cell) -> Text {
  name = sheet.village_at(cell)?.name else Text(sheet.ground[cell].title)
  residents = Int(sheet.plot_at(cell).residents)
  people = if residents == 0 { "" } else { ", with {residents.with_commas()} residents" }
  (was, becomes) = (sheet.old_owners[cell].title, owners[cell].title)
  fate = if was == becomes { "stays in {was}" } else { "passes from {was} to {becomes}" }
  "{name} at {cell_reference(cell)}{people}. It {fate}."
}

// If the land has no village, its name gives the nearest one and the true direction from there. Any
// reference in it is that of the nearest cell.
spec fn is_true_name(sheet: Sheet, land: [Cell], name: Str) -> Bool {
  sheet.villages.any(village => land.has(village.cell)) or any bearing: Bearing {
    words = "Land {bearing.heading.name} of {bearing.village.name}"
    bearing.is_nearest(sheet, land)
      and bearing.points_true()
      and (name == words or name == "{words} ({cell_reference(bearing.cell)})")
  }
}

// The names of a painting's enclaves, the pieces that surround them and its scraps, which are
// listed together. Each is found by its head, which a scrap may share with the piece that it's in.
pub type Names { pub readonly pieces: Map<Cell, Text>, pub readonly scraps: Map<Cell, Text> }

pub fn Names.new(appraisal: Appraisal) -> Names {
  claim every enclave in appraisal.survey.enclaves {
    result.pieces.has(enclave.head) and result.pieces.has(enclave.host)
  }

  claim every head, name in result.pieces {
    is_mainland(appraisal.survey.pieces, head)
      or is_true_name(appraisal.sheet, appraisal.survey.pieces.cells_with(head), name)
  }

  claim result.scraps.size == appraisal.cut_off.size
  claim every scrap in appraisal.cut_off {
    result.scraps.get(scrap.head) is some(name) and is_true_name(appraisal.sheet, scrap.cells, name)
  }

  Appraisal { sheet, survey, cut_off, .. } = appraisal
  heads = heads_listed(survey.enclaves)
  labels = heads.map(head => piece_label(sheet, survey.pieces, head))
    + cut_off.map(scrap => label_of(sheet, scrap.cells))
  names = tell_apart(labels)

  var pieces = Map<Cell, Text>()
  for at, head in heads {
    invariant every done in heads[..at] { pieces.has(done) }
    invariant every done, name in pieces {
      is_mainland(survey.pieces, done) or is_true_name(sheet, survey.pieces.cells_with(done), name)
    }

    pieces[head] = names[at]
  }

  prove every at, scrap in cut_off { is_true_name(sheet, scrap.cells, names[heads.size + at]) }
  var scraps = Map<Cell, Text>()
  for at, scrap in cut_off {
    invariant scraps.size == at
    invariant every head, _ in scraps { head <= cut_off[at - 1].head }
    invariant every done in cut_off[..at] {
      scraps.get(done.head) is some(name) and is_true_name(sheet, done.cells, name)
    }

    scraps[scrap.head] = names[heads.size + at]
  }

  Names { pieces, scraps }
}

fn heads_listed(enclaves: [Enclave]) -> List<Cell> {
  claim every enclave in enclaves { result.has(enclave.head) and result.has(enclave.host) }

  var heads = Set<Cell>()
  for at, enclave in enclaves {
    invariant every done in enclaves[..at] { heads.has(done.head) and heads.has(done.host) }

    heads.add(enclave.host)
    heads.add(enclave.head)
  }

  heads.keys()
}

pub fn tract_names(sheet: Sheet, tracts: [Tract]) -> List<Text> {
  claim result.size == tracts.size
  claim every at, tract in tracts { is_true_name(sheet, tract.cells, result[at]) }

  tell_apart(tracts.map(tract => label_of(sheet, tract.cells)))
}

// What land goes by, before it's told apart from the other lands in its list.
type Label = own(Text) | near(Bearing)

fn piece_label(sheet: Sheet, pieces: Pieces, head: Cell) -> Label {
  if is_mainland(pieces, head) { return :own("Mainland {pieces.owners[head].title}") }
  label_of(sheet, pieces.cells_with(head))
}

fn label_of(sheet: Sheet, land: [Cell]) -> Label {
  villages = sheet.villages.filter(village => land.has(village.cell))
  largest = villages.max_by(village => village.residents) else return :near(Bearing(sheet, land))
  :own(largest.name)
}

fn tell_apart(labels: [Label]) -> List<Text> { labels.map(label => name_among(labels, label)) }

// Separate lands can lie the same way from one village. A shared name would leave a treaty's clause
// in doubt, so each of those adds the reference of its nearest cell.
fn name_among(listed: [Label], label: Label) -> Text {
  match label {
    :own(name) => name
    :near(bearing) => {
      words = "Land {bearing.heading.name} of {bearing.village.name}"
      is_shared = listed.any(it => it is :near(other) and are_confused(bearing, other))
      if is_shared { "{words} ({cell_reference(bearing.cell)})" } else { words }
    }
  }
}

fn are_confused(a: Bearing, b: Bearing) -> Bool {
  a.village.cell == b.village.cell and a.heading == b.heading and a.cell != b.cell
}

// A country's mainland is the piece that has most of its share of the rim.
fn is_mainland(pieces: Pieces, head: Cell) -> Bool {
  share = rim.filter(cell => pieces.owners[cell] == pieces.owners[head])
  2 * share.count(cell => pieces.heads[cell] == head) > share.size
}

const rim = all_cells().filter(is_on_rim)
