import test_tabs { css, open_tab }
import ./hands { ceded_by, point }

with test_tabs

test "a double click with Hand over gives away just the enclave, in one step" {
  tab = open_tab("/")
  tab.click("Hand over")
  point(tab, 29, 18)
  tab.double_click(css("#map"))
  expect tab.texts(css(".term"))[3] == "Land, km² Brevia +1 Met: within 3"
  expect tab.texts(css(".term"))[0] == "Enclaves 8 Aim: none"
  tab.click("Undo")
  expect ceded_by(tab, "aldory") == [] and tab.is_disabled("Undo")
}
