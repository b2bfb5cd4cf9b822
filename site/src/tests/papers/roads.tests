// The Roads tab counts each road's crossings.
// The figures here were counted from the drawings in atlas/merrow.stet.
import test_tabs { css, open_tab, role }
import ../helpers/on_the_map { hand_over_enclaves }

with test_tabs

test "each road's crossings are counted, and marked on the map" {
  tab = open_tab("/")
  tab.click(role(:tab, "Roads"))
  expect tab.texts(css(".summary b")) == ["4 roads"] and tab.count(css(".post.repeated")) == 19
  hand_over_enclaves(tab)
  expect tab.texts(css(".summary b")) == ["1 road"]
  expect tab.texts(css(".choice")) == [
    "Salt Road Crosses once Under the old border: 7 times",
    "Drovers' Way Crosses 4 times Under the old border: 6 times",
    "Pilgrims' Road Never crosses Under the old border: twice",
    "Mill Road Never crosses Under the old border: 4 times",
  ]
  expect tab.count(css(".strip .of-aldory")) == 5 and tab.count(css(".strip .of-brevia")) == 4
  expect tab.count(css(".post.repeated")) == 4
  expect tab.attribute(css(".post:not(.repeated)"), "transform") == "translate(360 340)"
}

test "picking a road shows it on the map, until it's picked again" {
  tab = open_tab("/")
  tab.click(role(:tab, "Roads"))
  tab.click(css(".choice", showing: "Drovers' Way"))
  expect (tab.attribute(css(".spotlight"), "d") else "").starts_with("M460 0Q")
  tab.click(css(".choice", showing: "Drovers' Way"))
  expect tab.count(css(".spotlight")) == 0
}
