// The page as a whole. Its other tests are in tests/, by subject.
import test_tabs { css, open_tab, role }
import ./atlas/settlements { sealed }
import ./tests/helpers/links { open_proposal }
import ./tests/helpers/on_the_map { hand_over, start_over }

with test_tabs

test "the page opens on the old frontier" {
  tab = open_tab("/")
  expect tab.texts(css("h2")) == ["The Vale of Merrow"]
  expect tab.has_text(css("hgroup"), "have left a sliver of Aldory")
  expect tab.count(css(".village")) == 12
  farms = tab.attribute(css("#map .farms"), "d") else ""
  expect farms.starts_with("M220 60m") and farms.bytes.count(byte => byte == 'M') == 57

  // Thimble is Aldory's, and Bellac is Brevia's.
  aldory = tab.attribute(css(".of-aldory .land"), "d") else ""
  expect aldory.contains("M960 280h") and not aldory.contains("M1040 200h")

  // This loop goes round the lone cell in the south-east.
  border = tab.attribute(css(".border"), "d") else ""
  expect border.contains("M1160 720L1160 760L1200 760L1200 720L1160 720")
}

test "the example in README.md gives the figures and words that it says" {
  tab = open_proposal(sealed)
  start_over(tab)
  hand_over(tab, [(5, 3), (24, 17)])
  expect tab.texts(css(".outcome p")) == ["Gains Sorel.", "Gains Farthing."]
  expect tab.texts(css("tr")) == [
    "Passing To Aldory To Brevia Balance",
    "Land, km² 9 8 Aldory +1",
    "Farms 1 0 Aldory +1",
    "Residents 96 110 Brevia +14",
  ]

  tab.click(role(:tab, "Enclaves"))
  expect tab.texts(css(".summary"))[0].starts_with("7 enclaves, 3 of them inside another.")
  expect tab.texts(css("[aria-level='4'] .piece")) == ["Thimble 5 km² of Aldory, inside Bellac"]

  tab.click(role(:tab, "Walk"))
  expect tab.texts(css(".summary")) == ["170 km and 100 markers"]
  expect tab.texts(css(".passage :is(p, li)"))[..3] == [
    "Begin at marker 1 (17 E, 0 N).",
    "Go north 2 km to marker 2 (17 E, 2 N).",
    "Turn left and go west 1 km to marker 3 (16 E, 2 N).",
  ]
}

test "nothing that a person does at random breaks the page" {
  set_time_limit(120s)
  open_tab("/").run_random_steps(80)
}
