// Nothing that's done on one sheet is carried over to the next.
import test_tabs { css, open_tab, role }
import ./hands { ceded_by, point }

with test_tabs

test "closing a branch on one sheet hides no enclave on another" {
  tab = open_tab("/")
  tab.click(role(:tab, "Enclaves"))
  tab.press_in(css(`[role="tree"]`), "home")
  tab.press("left")
  expect tab.count(css(".piece")) == 7
  tab.click("Oxbow Meadows")
  expect tab.texts(css(".piece b")).has("Lisle")
}

test "the keys still paint after going back in the middle of a stroke" {
  tab = open_tab("/")
  tab.click("Oxbow Meadows")
  point(tab, 0, 21)
  tab.pointer_down()
  tab.back()
  point(tab, 36, 10)
  tab.pointer_up()
  point(tab, 20, 0)
  tab.press_in(css("#map"), "space")
  expect ceded_by(tab, "brevia") == [(20, 0)]
}
