// What the map shows besides its lettering, and how that's explained.
import test_tabs { css, open_tab }
import ../helpers/map { stroke }

with test_tabs

test "the old border stays on the map when the new one has moved" {
  tab = open_tab("/")
  before = tab.attribute(css(".border"), "d")
  stroke(tab, [(20, 0)])
  expect tab.attribute(css(".old-border"), "d") == before
  expect tab.attribute(css(".border"), "d") != before
}

test "the map's symbols can be looked up once the keys or a finger have put the cursor on it" {
  tab = open_tab("/")
  symbols = tab.texts(css(".legend span"))
  if each(true, false) { tab.press_in(css("#map"), "right") } else { tab.tap(css("#map")) }
  tab.press_in("Help", "enter")
  expect symbols.size == 6 and symbols.has("Single crossing")
  expect tab.texts(css(".legend span")) == symbols
}
