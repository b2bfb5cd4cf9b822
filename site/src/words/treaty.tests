import ../atlas/atlas { Frontier }
import ../atlas/settlements { sealed, theirs }
import ../atlas/sheet { read_owners }
import ../rules/helpers { chessboard, dots, rings, sketch, tangle }
import ../rules/territory { Territory }
import ./gazetteer
import ./walker

// The lines under one heading of the text that's downloaded.
fn article(frontier: Frontier, owners: Territory, heading: Str) -> List<Text> {
  text = Treaty(Appraisal(frontier.sheet(), owners)).plain_text()
  rest = text.cut_text("\n{heading}\n").1 else panic("there's no such article")
  rest.cut_text("\n\n").0.lines().map(line => Text(line))
}

fn expect_enclaves_and_scraps(frontier: Frontier, owners: Territory) {
  var clauses = gazetteer.enclaves_on(frontier.sheet(), owners).map(it => {
    "{it.name} belongs to {it.owner}, and is surrounded by {it.host}."
  })

  if clauses.is_empty() {
    clauses.push("Neither country keeps an enclave in the other.")
  }

  for it in gazetteer.scraps_on(frontier.sheet(), owners) {
    clauses.push("{it.name}, {it.cells.size} km², is cut off from the rest of {it.owner}.")
  }

  expect article(frontier, owners, "Article 2. Enclaves") == clauses
}

test "the treaty lists every enclave with the piece that surrounds it, and then every scrap" (
  frontier: Frontier,
  seed: u32,
) {
  expect_enclaves_and_scraps(frontier, tangle(seed))
}

test "that holds for each old border, and for the emptiest, deepest and most crowded maps" {
  for frontier in Frontier.all {
    expect_enclaves_and_scraps(frontier, frontier.sheet().old_owners)
  }

  for owners in [sketch([]), rings(), dots(), chessboard()] {
    expect_enclaves_and_scraps(:merrow, owners)
  }
}

test "a scrap is named after its largest village, even if it's all that its country has" {
  east = read_owners((".".repeat(24) + "#".repeat(8)).repeat(22))
  expect article(:merrow, east, "Article 2. Enclaves")[1..]
    == ["Montbrev, 176 km², is cut off from the rest of Aldory."]
}

test "the first article ends with a clause for each tract" (frontier: Frontier, seed: u32) {
  map = frontier.sheet()
  clauses = gazetteer.tracts_on(map, map.old_owners, tangle(seed)).map(it => {
    farms = if it.farms == 1 { "1 farm" } else { "{it.farms} farms" }
    "{it.name} passes to {it.to}: {it.cells.size} km², {farms} and {it.residents.with_commas()} residents."
  })

  expect article(frontier, tangle(seed), "Article 1. The exchange")[2..] == clauses
}

// The land, farms and residents in one country's clauses, added up from their words.
fn totals(clauses: [Text], country: Str) -> List<Int> {
  figures = clauses.filter_map(clause => {
    rest = try clause.cut_text("passes to {country}:").1
    rest.words().list().filter_map(word => word.to_int())
  })

  List.filled_by(3, at => figures.sum(it => it[at]))
}

test "the sealed treaty's twelve tracts add up to its cessions, and the old border has none" {
  clauses = article(:merrow, sealed, "Article 1. The exchange")[2..]
  expect clauses.size == 12
  expect clauses[0] == "Land north of Highmoor passes to Aldory: 60 km², 3 farms and 18 residents."
  expect clauses[1] == "Sorel passes to Aldory: 9 km², 1 farm and 96 residents."
  expect clauses[8] == "Eastwick passes to Brevia: 59 km², 7 farms and 622 residents."
  expect clauses[11] == "Land south of Montbrev passes to Brevia: 1 km², 0 farms and 0 residents."
  expect totals(clauses, "Aldory") == [109, 9, 144] and totals(clauses, "Brevia") == [109, 8, 768]
  expect article(:merrow, Frontier.merrow.sheet().old_owners, "Article 1. The exchange").size == 2
}

fn tract_names(owners: Territory) -> List<Text> {
  clauses = article(:merrow, owners, "Article 1. The exchange")[2..]
  clauses.map(clause => Text(clause.cut_text(" passes to ").0))
}

test "a tract with no village is named after the nearest" {
  expect tract_names(theirs) == [
    "Land north of Highmoor", "Sorel", "Bellac", "Land east of Bellac", "Thimble",
    "Land north of Vauclair", "Land west of Vauclair", "Eastwick", "Land north of Lunel",
    "Land south of Lunel", "Farthing", "Land south of Montbrev",
  ]
}

test "the sealed treaty has two tracts north of Vauclair, and just those add a reference" {
  expect tract_names(sealed).filter(it => it.contains("("))
    == ["Land north of Vauclair (12 E, 15 N)", "Land north of Vauclair (11 E, 14 N)"]
}

test "no two tracts in a treaty have the same name" (seed: u32) {
  names = tract_names(tangle(seed))
  expect Set.of(names).size == names.size
}

test "the walk in any treaty retraces its border" (frontier: Frontier, seed: u32) {
  text = Treaty(Appraisal(frontier.sheet(), tangle(seed))).plain_text()
  walker.expect_to_retrace(text.lines().map(line => Text(line)), frontier.sheet(), tangle(seed))
}

test "every road has a clause, with its crossings counted" {
  expect article(:merrow, Frontier.merrow.sheet().old_owners, "Article 3. Roads") == [
    "The Salt Road crosses the border 7 times.",
    "The Drovers' Way crosses the border 6 times.",
    "The Pilgrims' Road crosses the border twice.",
    "The Mill Road crosses the border 4 times.",
  ]
}

test "a country can cede all that it has" {
  expect article(:merrow, sketch([]), "Article 1. The exchange") == [
    "Aldory cedes 358 km² to Brevia, with 25 farms and 3,610 residents. "
      + "That includes Highmoor, Merrow, Thimble, Aldgate, Eastwick, Nook and Farthing.",
    "Brevia cedes nothing.",
    "Aldgate passes to Brevia: 284 km², 20 farms and 3,190 residents.",
    "Merrow passes to Brevia: 56 km², 5 farms and 240 residents.",
    "Thimble passes to Brevia: 5 km², 0 farms and 30 residents.",
    "Nook passes to Brevia: 4 km², 0 farms and 40 residents.",
    "Farthing passes to Brevia: 8 km², 0 farms and 110 residents.",
    "Land south of Montbrev passes to Brevia: 1 km², 0 farms and 0 residents.",
  ]
  expect article(:merrow, sketch([]), "Article 4. The border")
    == ["No border runs through this map."]
}
