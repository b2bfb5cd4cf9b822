// The keys can move a cursor over the map, and paint with it.
import test_tabs { css, open_tab }
import ../helpers/on_the_map { ceded_by }

with test_tabs

test "the map can be painted with the keys alone" {
  tab = open_tab("/")
  tab.press_in(css("#map"), "right")
  tab.press("space")
  tab.press("shift+up")
  expect ceded_by(tab, "brevia") == [(17, 10), (17, 11)]
  expect tab.texts(css(".reading"))
    == ["A farm at 17 E, 11 N, with 6 residents. It passes from Brevia to Aldory."]
  tab.press("r")
  tab.press("enter")
  expect ceded_by(tab, "brevia") == [(17, 11)]
  tab.press("ctrl+z")
  expect ceded_by(tab, "brevia").size == 2
  tab.press("ctrl+shift+z")
  expect ceded_by(tab, "brevia").size == 1
}

test "the cursor stops at the frame" {
  tab = open_tab("/")
  for _ in 0..18 { tab.press_in(css("#map"), "left") }
  expect tab.texts(css(".reading")) == ["Open land at 0 E, 10 N. It stays in Aldory."]
}

test "Hand over doesn't flip a piece back and forth while a key is held" {
  tab = open_tab("/")
  tab.press_in(css("#map"), "h")
  tab.press("shift+left")
  expect tab.is_disabled("Undo")
  tab.key_down("space")
  tab.key_repeat("space")
  tab.key_up("space")
  tab.click("Undo")
  expect tab.is_disabled("Undo")
}

test "shortcuts don't reach the map from behind the help" {
  tab = open_tab("/")
  tab.press_in(css("#map"), "shift+right")
  tab.click("Help")
  tab.press("ctrl+z")
  tab.click("Close")
  expect ceded_by(tab, "brevia") == [(16, 11), (17, 11)]
}

test "with Hand over, the map shows where the keys have got to within a piece" {
  tab = open_tab("/")
  for key in ["h", "right"] { tab.press_in(css("#map"), key) }
  expect tab.count(css("#map path[d='M680 440h40v40h-40z']")) == 1
}
