// The Exchange tab totals what passes each way.
// The figures here were counted from the drawings in atlas/merrow.stet.
import test_tabs { css, in_row, open_tab }
import ../helpers/on_the_map { hand_over, point }

with test_tabs

test "the exchange totals what passes each way" {
  tab = open_tab("/")
  expect tab.texts(css("tbody tr"))
    == ["Land, km² 0 0 Even", "Farms 0 0 Even", "Residents 0 0 Even"]

  // Sorel has 9 cells, 1 farm and 90 villagers. Farthing has 8 cells and 110, and Nook 4 and 40.
  hand_over(tab, [(5, 3), (24, 17), (5, 16)])
  expect tab.texts(css("tbody tr"))
    == ["Land, km² 9 12 Brevia +3", "Farms 1 0 Aldory +1", "Residents 96 150 Brevia +54"]
  expect tab.texts(css(".outcome.of-aldory dd")) == ["358 → 355", "25 → 26", "3,610 → 3,556"]
  expect tab.texts(css(".outcome.of-brevia dd")) == ["346 → 349", "32 → 31", "3,402 → 3,456"]
  expect tab.texts(css(".outcome p")) == ["Gains Sorel.", "Gains Nook and Farthing."]
  expect (tab.attribute(in_row("Land, km²", css(".of-aldory .bar")), "style") else "").contains(
    "75%"
  )
}

test "the caption, the advice and each country's gains follow a piece that's handed over" {
  tab = open_tab("/")
  place = "Sorel at 5 E, 18 N, with 90 residents."
  point(tab, 5, 3)
  expect tab.texts(css(".reading")) == ["{place} It stays in Brevia."]
  expect tab.texts(css(".advice"))[0].starts_with("Redraw the border")
  expect tab.texts(css(".outcome p")) == ["Gains no town or village.", "Gains no town or village."]

  hand_over(tab, [(5, 3)])
  expect tab.texts(css(".reading")) == ["{place} It passes from Brevia to Aldory."]
  expect tab.count(css(".advice")) == 0
  expect tab.texts(css(".outcome.of-aldory p")) == ["Gains Sorel."]
}
