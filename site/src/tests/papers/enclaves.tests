// The Enclaves tab lists each enclave under the piece that surrounds it.
// The figures here were counted from the drawings in atlas/merrow.stet.
import test_tabs { css, open_tab, role, wait }
import ../../atlas/atlas { Frontier }
import ../../rules/helpers { dots, rings }
import ../../words/gazetteer
import ../helpers/links { open_proposal }
import ../helpers/on_the_map { cells_in, hand_over_enclaves, stroke }

with test_tabs

test "every enclave is listed under the piece that surrounds it" {
  tab = open_tab("/")
  tab.click(role(:tab, "Enclaves"))
  expect tab.has_text(css(".summary"), "9 enclaves, 3 of them inside another.")
  expect tab.texts(css(".piece")) == [
    "Mainland Aldory 284 km²",
    "Sorel 9 km² of Brevia, inside Mainland Aldory",
    "Lunel 29 km² of Brevia, inside Mainland Aldory",
    "Nook 4 km² of Aldory, inside Lunel",
    "Land south of Lunel 1 km² of Brevia, inside Mainland Aldory",
    "Mainland Brevia 274 km²",
    "Merrow 56 km² of Aldory, inside Mainland Brevia",
    "Bellac 33 km² of Brevia, inside Merrow",
    "Thimble 5 km² of Aldory, inside Bellac",
    "Farthing 8 km² of Aldory, inside Mainland Brevia",
    "Land south of Montbrev 1 km² of Aldory, inside Mainland Brevia",
  ]
  expect tab.texts(css(`[aria-level="4"] b`)) == ["Thimble"]
}

test "the list has each enclave at its own depth, on the other sheets and in ten rings" {
  (frontier, owners) = each(
    (Frontier.oxbow, Frontier.oxbow.sheet().old_owners),
    (Frontier.wager, Frontier.wager.sheet().old_owners),
    (Frontier.merrow, rings()),
  )
  tab = open_proposal(owners, on: frontier)
  tab.click(role(:tab, "Enclaves"))
  entries = gazetteer.enclaves_on(frontier.sheet(), owners)
  for depth in 1..=11 {
    rows = entries.filter(it => it.depth == depth).map(it => {
      "{it.name} {it.cells.size} km² of {it.owner}, inside {it.host}"
    })

    expect tab.texts(css("[aria-level='{depth + 1}'] .piece")).sorted() == rows.sorted()
  }
}

test "a corridor frees an enclave, and those inside it move up" {
  tab = open_tab("/")
  tab.click(role(:tab, "Enclaves"))
  tab.click(css(".piece b", text: "Thimble"))
  expect cells_in(tab, ".spotlight") == [(23, 6), (24, 6), (23, 7), (24, 7), (25, 7)]
  stroke(tab, [(16, 4), (19, 4)])
  expect tab.count(css(".spotlight")) == 0
  expect tab.has_text(css(".summary"), "8 enclaves, 2 of them inside another.")
  expect tab.texts(css(".piece")).has("Bellac 33 km² of Brevia, inside Mainland Aldory")
}

test "a new enclave shows at once, even inside one that held none" {
  tab = open_tab("/")
  tab.click(role(:tab, "Enclaves"))
  stroke(tab, [(25, 18), (26, 18)])
  tab.click("Brevia")
  stroke(tab, [(25, 17)])
  expect tab.texts(css(".piece")).has("Land east of Farthing 1 km² of Brevia, inside Farthing")
  expect tab.texts(css(".piece.of-brevia b")).has("Land east of Farthing")
}

test "with no enclaves, the list says so" {
  tab = open_tab("/")
  tab.click(role(:tab, "Enclaves"))
  hand_over_enclaves(tab)
  expect tab.texts(css(".summary")) == ["No enclaves are left."] and tab.count(css(".piece")) == 0
}

test "the last of 150 enclaves can be reached" {
  tab = open_proposal(dots())
  tab.click(role(:tab, "Enclaves"))
  expect tab.texts(css(".summary b")) == ["150 enclaves"]
  tab.press_in(css(`[role="tree"]`), "end")
  wait(1s)
  last = tab.bounding_box(css(".piece b", text: "Land east of Farthing (29 E, 2 N)"))
  expect 0.0 < last.y < 780.0
}
