// Both governments agree just when all seven terms are met.
import test_tabs { css, open_tab }
import ../../atlas/settlements { flip, sealed }
import ../helpers/links { open_proposal }
import ../helpers/on_the_map { hand_over, settle_merrow, stroke }

with test_tabs

test "each term shows its figure, and is met just up to its limit" {
  set_time_limit(120s)
  tab = open_tab("/")
  settle_merrow(tab)
  expect tab.texts(css(".term")) == [
    "Enclaves 0 Met: none",
    "Cut-off scraps 0 Met: none",
    "Tangled roads 0 Met: none",
    "Land, km² Even Met: within 3",
    "Farms Aldory +1 Met: within 1",
    "Residents moved 912 Met: at most 950",
    "Markers 27 Met: at most 30",
  ]

  tab.click("Brevia")
  stroke(tab, [(22, 5), (20, 5)])
  expect tab.texts(css(".term"))[3] == "Land, km² Brevia +3 Met: within 3"
  stroke(tab, [(19, 5)])
  expect tab.texts(css(".term:not(.met)")) == ["Land, km² Brevia +4 Aim: within 3"]
}

test "a term that isn't met says so, and opens its paper" {
  tab = open_tab("/")

  // The ring of Merrow has 56 cells and 5 farms.
  hand_over(tab, [(24, 2)])
  expect tab.texts(css(".term"))[..5] == [
    "Enclaves 7 Aim: none",
    "Cut-off scraps 0 Met: none",
    "Tangled roads 4 Aim: none",
    "Land, km² Brevia +56 Aim: within 3",
    "Farms Brevia +5 Aim: within 1",
  ]

  tab.click(css(".term", showing: "Tangled roads"))
  expect tab.is_visible("Salt Road")
}

test "nobody signs while Aldory is too far ahead in land, or in farms" {
  set_time_limit(120s)
  tab = open_tab("/")
  settle_merrow(tab)
  tab.click("Aldory")
  stroke(tab, [(12, 6), (14, 6)])
  expect tab.texts(css(".term"))[3] == "Land, km² Aldory +3 Met: within 3"
  expect tab.is_visible("See it sealed")
  stroke(tab, [(15, 6)])
  expect tab.texts(css(".term:not(.met)")) == ["Land, km² Aldory +4 Aim: within 3"]
  expect not tab.is_visible("See it sealed")

  // Aldory is one farm ahead already, and the last of these three cells is another.
  for _ in 0..2 { tab.click("Undo") }
  stroke(tab, [(5, 13), (6, 13)])
  expect tab.texts(css(".term"))[4] == "Farms Aldory +1 Met: within 1"
  expect tab.is_visible("See it sealed")
  stroke(tab, [(7, 13)])
  expect tab.texts(css(".term:not(.met)")) == ["Farms Aldory +2 Aim: within 1"]
  expect not tab.is_visible("See it sealed")
  tab.click("Treaty")
  expect tab.has_text(css(".preamble"), "They don't yet agree on farms.")
  expect tab.count(css(".seal")) == 0
}

// Opens the sealed proposal, with these cells given to the other country.
fn expect_sole_objection(flipped: [(Int, Int)], term: Str, name: Str, paper: Str) {
  tab = open_proposal(flip(sealed, flipped))
  expect tab.texts(css(".term:not(.met)")) == [term]
  expect not tab.is_visible("Both governments agree!")
  tab.click(css(".term:not(.met)"))
  expect tab.texts(css(`[role="tab"][aria-selected="true"]`)) == [paper]
  tab.click("Treaty")
  expect tab.has_text(css(".preamble"), "They don't yet agree on {name}.")
  expect tab.count(css(".seal")) == 0
}

test "with no objection, both governments agree" {
  expect open_proposal(sealed).is_visible("Both governments agree!")
}

// Giving this cell away saves two markers, which leaves enough to go round another.
const step = (11, 6)

test "one enclave is enough to stop the treaty" {
  expect_sole_objection([step, (8, 1)], "Enclaves 1 Aim: none", "enclaves", "Enclaves")
}

test "one scrap is enough to stop the treaty" {
  expect_sole_objection([(0, 0)], "Cut-off scraps 1 Aim: none", "scraps", "Enclaves")
}

test "a lone cell at the frame is no objection if its country held it before" {
  tab = open_proposal(flip(sealed, [(31, 0)]))
  expect tab.texts(css(".term"))[6] == "Markers 30 Met: at most 30"
  tab.click("See it sealed")
  expect tab.count(css(".seal")) == 2
}

test "one tangled road is enough to stop the treaty" {
  expect_sole_objection([(14, 12)], "Tangled roads 1 Aim: none", "roads", "Roads")
}

test "moving too many residents is enough to stop the treaty" {
  expect_sole_objection(
    [step, (26, 5)],
    "Residents moved 1,072 Aim: at most 950",
    "residents",
    "Exchange",
  )
}

test "one marker too many is enough to stop the treaty" {
  expect_sole_objection([(15, 6)], "Markers 31 Aim: at most 30", "markers", "Walk")
}

test "each sheet shows its own limits" {
  expect open_tab("/?sheet=wager").texts(css(".term .aim"))[3..]
    == ["Met: even", "Met: even", "Met: at most 600", "Aim: at most 10"]
}
