import ../atlas/atlas { Frontier }
import ../atlas/sheet { read_owners }
import ../rules/helpers { chessboard, dots, rings, sketch, tangle }
import ../rules/territory { Territory }
import ./gazetteer
import ./walker

// The lines under one heading of the text that's downloaded.
fn article(frontier: Frontier, owners: Territory, heading: Str) -> List<Text> {
  text = Treaty(frontier.sheet(), Survey(owners)).plain_text()
  rest = text.cut_text("\n{heading}\n").1 else panic("there's no such article")
  rest.cut_text("\n\n").0.lines().map(line => Text(line))
}

fn expect_enclaves_and_scraps(frontier: Frontier, owners: Territory) {
  var clauses = gazetteer.enclaves_on(frontier.sheet(), owners).map(it => {
    "{it.name} belongs to {it.owner}, and is surrounded by {it.host}."
  })

  if clauses.is_empty() {
    clauses.push("Neither country keeps an enclave in the other.")
  }

  for it in gazetteer.scraps_on(frontier.sheet(), owners) {
    clauses.push("{it.name}, {it.cells.size} km², is cut off from the rest of {it.owner}.")
  }

  expect article(frontier, owners, "Article 2. Enclaves") == clauses
}

test "the treaty lists every enclave with the piece that surrounds it, and then every scrap" (
  frontier: Frontier,
  seed: u32,
) {
  expect_enclaves_and_scraps(frontier, tangle(seed))
}

test "that holds for each old border, and for the emptiest, deepest and most crowded maps" {
  for frontier in Frontier.all {
    expect_enclaves_and_scraps(frontier, frontier.sheet().old_owners)
  }

  for owners in [sketch([]), rings(), dots(), chessboard()] {
    expect_enclaves_and_scraps(:merrow, owners)
  }
}

test "a scrap is named after its largest village, even if it's all that its country has" {
  east = read_owners((".".repeat(24) + "#".repeat(8)).repeat(22))
  expect article(:merrow, east, "Article 2. Enclaves")[1..]
    == ["Montbrev, 176 km², is cut off from the rest of Aldory."]
}

test "the walk in any treaty retraces its border" (frontier: Frontier, seed: u32) {
  text = Treaty(frontier.sheet(), Survey(tangle(seed))).plain_text()
  walker.expect_to_retrace(text.lines().map(line => Text(line)), frontier.sheet(), tangle(seed))
}

test "every road has a clause, with its crossings counted" {
  expect article(:merrow, Frontier.merrow.sheet().old_owners, "Article 3. Roads") == [
    "The Salt Road crosses the border 7 times.",
    "The Drovers' Way crosses the border 6 times.",
    "The Pilgrims' Road crosses the border twice.",
    "The Mill Road crosses the border 4 times.",
  ]
}

test "a country can cede all that it has" {
  expect article(:merrow, sketch([]), "Article 1. The exchange") == [
    "Aldory cedes 358 km² to Brevia, with 25 farms and 3,610 residents. "
      + "That includes Highmoor, Merrow, Thimble, Aldgate, Eastwick, Nook and Farthing.",
    "Brevia cedes nothing.",
  ]
  expect article(:merrow, sketch([]), "Article 4. The border")
    == ["No border runs through this map."]
}
