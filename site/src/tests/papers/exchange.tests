// The Exchange tab totals what passes each way.
// The figures here were counted from the drawings in atlas/merrow.stet.
import test_tabs { css, in_row, open_tab }
import ../helpers/map { hand_over }

with test_tabs

test "the exchange totals what passes each way" {
  tab = open_tab("/")
  expect tab.texts(css("tbody tr"))
    == ["Land, km² 0 0 Even", "Farms 0 0 Even", "Residents 0 0 Even"]

  // Sorel has 9 cells, 1 farm and 90 villagers. Farthing has 8 cells and 110, and Nook 4 and 40.
  hand_over(tab, [(5, 3), (24, 17), (5, 16)])
  expect tab.texts(css("tbody tr"))
    == ["Land, km² 9 12 Brevia +3", "Farms 1 0 Aldory +1", "Residents 96 150 Brevia +54"]
  expect tab.texts(css(".outcome.of-aldory dd")) == ["358 → 355", "25 → 26", "3,610 → 3,556"]
  expect tab.texts(css(".outcome.of-brevia dd")) == ["346 → 349", "32 → 31", "3,402 → 3,456"]
  expect tab.texts(css(".outcome p")) == ["Gains Sorel.", "Gains Nook and Farthing."]
  expect (tab.attribute(in_row("Land, km²", css(".of-aldory .bar")), "style") else "").contains(
    "75%"
  )
}
