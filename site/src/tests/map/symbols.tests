// What the map shows besides its lettering, and how that's explained.
import test_tabs { css, open_tab }
import ../helpers/links { open_comparison }
import ../helpers/on_the_map { stroke }

with test_tabs

test "the old border stays on the map when the new one has moved" {
  tab = open_tab("/")
  before = tab.attribute(css(".border"), "d")
  stroke(tab, [(20, 0)])
  expect tab.attribute(css(".old-border"), "d") == before
  expect tab.attribute(css(".border"), "d") != before
}

test "the map's symbols can be looked up once the keys or a finger have put the cursor on it" {
  tab = open_tab("/")
  symbols = tab.texts(css(".legend span"))
  if each(true, false) { tab.press_in(css("#map"), "right") } else { tab.tap(css("#map")) }
  tab.press_in("Help", "enter")
  expect symbols.size == 6 and symbols.has("Single crossing")
  expect tab.texts(css(".legend span")) == symbols
}

test "each pattern and clip path has its own id, and is used on its own map for its own country" {
  tab = open_comparison()
  tab.click("Treaty")
  for country in ["aldory", "brevia"] {
    for (drawing, shape, attribute, part) in [
      ("#map", ".bands", "clip-path", "clipPath"),
      ("#map", ".ceded", "fill", "pattern:has(.stripe)"),
      ("#map", ".offered", "fill", "pattern:has(.dot)"),
      ("#map", ".ticked", "fill", "pattern:has(.check)"),
      ("dialog", ".ceded", "fill", "pattern:has(.stripe)"),
    ] {
      within = "{drawing} .of-{country}"
      id = tab.attribute(css("{within} {part}"), "id") else panic("it has an id")
      expect tab.attribute(css("{within} {shape}"), attribute) == "url(#{id})"
      expect tab.count(css("[id='{id}']")) == 1
    }
  }

  expect tab.count(css("dialog .bands")) == 0
}
