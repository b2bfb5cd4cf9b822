// The figures here were counted from the drawings in atlas/merrow.stet.
import test_tabs { css, in_row, open_tab, role }
import ./atlas/atlas { Frontier }
import ./rules/helpers { rings }
import ./tests/helpers/links { open_proposal }
import ./tests/helpers/map { cells_in, hand_over, hand_over_enclaves, stroke }
import ./words/gazetteer

with test_tabs

test "the exchange totals what passes each way" {
  tab = open_tab("/")
  expect tab.texts(css("tbody tr"))
    == ["Land, km² 0 0 Even", "Farms 0 0 Even", "Residents 0 0 Even"]

  // Sorel has 9 cells, 1 farm and 90 villagers. Farthing has 8 cells and 110, and Nook 4 and 40.
  hand_over(tab, [(5, 3), (24, 17), (5, 16)])
  expect tab.texts(css("tbody tr"))
    == ["Land, km² 9 12 Brevia +3", "Farms 1 0 Aldory +1", "Residents 96 150 Brevia +54"]
  expect tab.texts(css(".outcome.of-aldory dd")) == ["358 → 355", "25 → 26", "3,610 → 3,556"]
  expect tab.texts(css(".outcome.of-brevia dd")) == ["346 → 349", "32 → 31", "3,402 → 3,456"]
  expect tab.texts(css(".outcome p")) == ["Gains Sorel.", "Gains Nook and Farthing."]
  expect (tab.attribute(in_row("Land, km²", css(".of-aldory .bar")), "style") else "").contains(
    "75%"
  )
}

test "every enclave is listed under the piece that surrounds it" {
  tab = open_tab("/")
  tab.click(role(:tab, "Enclaves"))
  expect tab.has_text(css(".summary"), "9 enclaves, 3 of them inside another.")
  expect tab.texts(css(".piece")) == [
    "Mainland Aldory 284 km²",
    "Sorel 9 km² of Brevia, inside Mainland Aldory",
    "Lunel 29 km² of Brevia, inside Mainland Aldory",
    "Nook 4 km² of Aldory, inside Lunel",
    "Land south of Lunel 1 km² of Brevia, inside Mainland Aldory",
    "Mainland Brevia 274 km²",
    "Merrow 56 km² of Aldory, inside Mainland Brevia",
    "Bellac 33 km² of Brevia, inside Merrow",
    "Thimble 5 km² of Aldory, inside Bellac",
    "Farthing 8 km² of Aldory, inside Mainland Brevia",
    "Land south of Montbrev 1 km² of Aldory, inside Mainland Brevia",
  ]
  expect tab.texts(css(`[aria-level="4"] b`)) == ["Thimble"]
}

test "the list has each enclave at its own depth, on the other sheets and in ten rings" {
  (frontier, owners) = each(
    (Frontier.oxbow, Frontier.oxbow.sheet().old_owners),
    (Frontier.wager, Frontier.wager.sheet().old_owners),
    (Frontier.merrow, rings()),
  )
  tab = open_proposal(owners, on: frontier)
  tab.click(role(:tab, "Enclaves"))
  entries = gazetteer.enclaves_on(frontier.sheet(), owners)
  for depth in 1..=11 {
    rows = entries.filter(it => it.depth == depth).map(it => {
      "{it.name} {it.cells.size} km² of {it.owner}, inside {it.host}"
    })

    expect tab.texts(css("[aria-level='{depth + 1}'] .piece")).sorted() == rows.sorted()
  }
}

test "a corridor frees an enclave, and those inside it move up" {
  tab = open_tab("/")
  tab.click(role(:tab, "Enclaves"))
  tab.click(css(".piece b", text: "Thimble"))
  expect cells_in(tab, ".spotlight") == [(23, 6), (24, 6), (23, 7), (24, 7), (25, 7)]
  stroke(tab, [(16, 4), (19, 4)])
  expect tab.count(css(".spotlight")) == 0
  expect tab.has_text(css(".summary"), "8 enclaves, 2 of them inside another.")
  expect tab.texts(css(".piece")).has("Bellac 33 km² of Brevia, inside Mainland Aldory")
}

test "a new enclave shows at once, even inside one that held none" {
  tab = open_tab("/")
  tab.click(role(:tab, "Enclaves"))
  stroke(tab, [(25, 18), (26, 18)])
  tab.click("Brevia")
  stroke(tab, [(25, 17)])
  expect tab.texts(css(".piece")).has("Land east of Farthing 1 km² of Brevia, inside Farthing")
  expect tab.texts(css(".piece.of-brevia b")).has("Land east of Farthing")
}

test "with no enclaves, the list says so" {
  tab = open_tab("/")
  tab.click(role(:tab, "Enclaves"))
  hand_over_enclaves(tab)
  expect tab.texts(css(".summary")) == ["No enclaves are left."] and tab.count(css(".piece")) == 0
}

test "each road's crossings are counted, and marked on the map" {
  tab = open_tab("/")
  tab.click(role(:tab, "Roads"))
  expect tab.texts(css(".summary b")) == ["4 roads"] and tab.count(css(".post.repeated")) == 19
  hand_over_enclaves(tab)
  expect tab.texts(css(".summary b")) == ["1 road"]
  expect tab.texts(css(".choice")) == [
    "Salt Road Crosses once Under the old border: 7 times",
    "Drovers' Way Crosses 4 times Under the old border: 6 times",
    "Pilgrims' Road Never crosses Under the old border: twice",
    "Mill Road Never crosses Under the old border: 4 times",
  ]
  expect tab.count(css(".strip .of-aldory")) == 5 and tab.count(css(".strip .of-brevia")) == 4
  expect tab.count(css(".post.repeated")) == 4
  expect tab.attribute(css(".post:not(.repeated)"), "transform") == "translate(360 340)"
}

test "picking a road shows it on the map, until it's picked again" {
  tab = open_tab("/")
  tab.click(role(:tab, "Roads"))
  tab.click(css(".choice", showing: "Drovers' Way"))
  expect (tab.attribute(css(".spotlight"), "d") else "").starts_with("M460 0Q")
  tab.click(css(".choice", showing: "Drovers' Way"))
  expect tab.count(css(".spotlight")) == 0
}
