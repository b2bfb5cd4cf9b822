import test_tabs { css, open_tab, wait }
import ./atlas/settlements { sealed }
import ./tests/helpers/links { link_to }
import ./tests/helpers/map { ceded_by, cells_in, stroke }

with test_tabs

test "painting finds the right cell while zoomed in, and only Move drags the map" {
  tab = open_tab("/")
  tab.click("Zoom in")
  wait(1s)
  zoomed = tab.bounding_box(css("#map"))
  stroke(tab, [(17, 9), (18, 9)])
  expect tab.bounding_box(css("#map")) == zoomed
  tab.click("Move")
  stroke(tab, [(20, 12), (22, 12)])
  expect tab.bounding_box(css("#map")).x > zoomed.x
  expect ceded_by(tab, "brevia") == [(17, 9), (18, 9)]
}

test "each country is named once, and never across the other's land" {
  tab = open_tab("/")
  if each(true, false) { stroke(tab, [(26, 0)]) } else { tab.visit(link_to(sealed)) }
  expect tab.texts(css(".country-name")) == ["Aldory", "Brevia"]
  for country in ["aldory", "brevia"] {
    name = css(".country-name.of-{country}")
    place =
      ["x", "y"].map(it => (tab.attribute(name, it)?.to_int() else panic("it has a place")) / 40)
    land = cells_in(tab, ".of-{country} .land")
    for across in -2..=2 { expect land.has((place[0] + across, place[1])) }
  }
}

test "the old border stays on the map when the new one has moved" {
  tab = open_tab("/")
  before = tab.attribute(css(".border"), "d")
  stroke(tab, [(20, 0)])
  expect tab.attribute(css(".old-border"), "d") == before
  expect tab.attribute(css(".border"), "d") != before
}
