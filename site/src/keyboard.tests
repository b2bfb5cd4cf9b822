import test_tabs { css, open_tab }
import ./tests/helpers/map { ceded_by, point, stroke }

with test_tabs

test "the map can be painted with the keys alone" {
  tab = open_tab("/")
  tab.press_in(css("#map"), "right")
  tab.press("space")
  tab.press("shift+up")
  expect ceded_by(tab, "brevia") == [(17, 10), (17, 11)]
  expect tab.texts(css(".reading"))
    == ["A farm at 17 E, 11 N, with 6 residents. It passes from Brevia to Aldory."]
  tab.press("r")
  tab.press("enter")
  expect ceded_by(tab, "brevia") == [(17, 11)]
  tab.press("ctrl+z")
  expect ceded_by(tab, "brevia").size == 2
  tab.press("ctrl+shift+z")
  expect ceded_by(tab, "brevia").size == 1
}

test "the cursor stops at the frame" {
  tab = open_tab("/")
  for _ in 0..18 { tab.press_in(css("#map"), "left") }
  expect tab.texts(css(".reading")) == ["Open land at 0 E, 10 N. It stays in Aldory."]
}

test "Hand over doesn't flip a piece back and forth while a key is held" {
  tab = open_tab("/")
  tab.press_in(css("#map"), "h")
  tab.press("shift+left")
  expect tab.is_disabled("Undo")
  tab.key_down("space")
  tab.key_repeat("space")
  tab.key_up("space")
  tab.click("Undo")
  expect tab.is_disabled("Undo")
}

test "Escape or Undo in the middle of a stroke drops just that stroke" {
  tab = open_tab("/")
  stroke(tab, [(20, 0)])
  point(tab, 22, 0)
  tab.pointer_down()
  tab.press(each("escape", "ctrl+z"))
  point(tab, 25, 0)
  tab.pointer_up()
  expect ceded_by(tab, "brevia") == [(20, 0)]
}

test "Space in the middle of a stroke doesn't lose it" {
  tab = open_tab("/")
  point(tab, 22, 0)
  tab.pointer_down()
  point(tab, 23, 0)
  tab.press("space")
  tab.pointer_up()
  expect ceded_by(tab, "brevia") == [(22, 0), (23, 0)]
}

test "shortcuts don't reach the map from behind the help" {
  tab = open_tab("/")
  tab.press_in(css("#map"), "shift+right")
  tab.click("Help")
  tab.press("ctrl+z")
  tab.click("Close")
  expect ceded_by(tab, "brevia") == [(16, 11), (17, 11)]
}

test "no other key loses a stroke, however it ends, and it's saved as one step" {
  set_time_limit(120s)
  tab = open_tab("/")
  is_released = each(true, false)
  keys = "a b h r m w + - 0 space enter left shift+left tab delete ctrl+y ctrl+shift+z"
  for key in keys.words() {
    tab.press("a")
    point(tab, 22, 0)
    tab.pointer_down()
    painted = ceded_by(tab, "brevia")
    tab.press(key)
    if is_released { tab.pointer_up() } else { tab.fire_event(css("#map"), "lostpointercapture") }
    expect (key, ceded_by(tab, "brevia")) == (key, painted) and tab.is_enabled("Undo")
    if not is_released { tab.pointer_up() }
    tab.click("Undo")
    expect ceded_by(tab, "brevia") == []
  }
}
