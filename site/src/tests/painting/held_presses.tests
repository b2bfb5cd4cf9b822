// What keeps a press that's still held, and what drops it.
import test_tabs { css, open_tab }
import ../../atlas/merrow
import ../helpers/devices { phone, place_of }
import ../helpers/on_the_map { ceded_by, changes_from, point, sorel, stroke }

with test_tabs

test "Escape or Undo in the middle of a stroke drops just that stroke" {
  tab = open_tab("/")
  stroke(tab, [(20, 0)])
  point(tab, 22, 0)
  tab.pointer_down()
  tab.press(each("escape", "ctrl+z"))
  point(tab, 25, 0)
  tab.pointer_up()
  expect ceded_by(tab, "brevia") == [(20, 0)]
}

test "Space in the middle of a stroke doesn't lose it" {
  tab = open_tab("/")
  point(tab, 22, 0)
  tab.pointer_down()
  point(tab, 23, 0)
  tab.press("space")
  tab.pointer_up()
  expect ceded_by(tab, "brevia") == [(22, 0), (23, 0)]
}

test "no other key loses a stroke, however it ends, and it's saved as one step" {
  set_time_limit(120s)
  tab = open_tab("/")
  is_released = each(true, false)
  keys = "a b h r m w + - 0 space enter left shift+left tab delete ctrl+y ctrl+shift+z"
  for key in keys.words() {
    tab.press("a")
    point(tab, 22, 0)
    tab.pointer_down()
    painted = ceded_by(tab, "brevia")
    tab.press(key)
    if is_released { tab.pointer_up() } else { tab.fire_event(css("#map"), "lostpointercapture") }
    expect (key, ceded_by(tab, "brevia")) == (key, painted) and tab.is_enabled("Undo")
    if not is_released { tab.pointer_up() }
    tab.click("Undo")
    expect ceded_by(tab, "brevia") == []
  }
}

test "Redo in the middle of a stroke doesn't lose it" {
  tab = open_tab("/")
  point(tab, 22, 0)
  tab.pointer_down()
  tab.press("ctrl+shift+z")
  tab.pointer_up()
  expect ceded_by(tab, "brevia") == [(22, 0)]
}

test "an interrupted stroke is dropped" {
  tab = open_tab("/")
  tab.finger_down(css("#map"), 700.0, 20.0)
  tab.finger_move(css("#map"), 740.0, 20.0)
  expect ceded_by(tab, "brevia") == [(17, 0), (18, 0)]
  tab.cancel_touch()
  expect ceded_by(tab, "brevia") == [] and tab.is_disabled("Undo")
}

// That happens when a menu or another window takes the release.
test "a stroke ends, and is kept, if the browser lets go of the pointer without a release" {
  tab = open_tab("/")
  point(tab, 22, 0)
  tab.pointer_down()
  tab.fire_event(css("#map"), "lostpointercapture")
  point(tab, 25, 0)
  expect ceded_by(tab, "brevia") == [(22, 0)] and tab.is_enabled("Undo")
}

test "Hand over by the mouse is kept as soon as it's pressed, so Escape doesn't drop it" {
  tab = open_tab("/")
  tab.click("Hand over")
  point(tab, 5, 3)
  tab.pointer_down()
  expect changes_from(tab, merrow.map.old_owners) == sorel and tab.is_enabled("Undo")
  tab.press("escape")
  tab.pointer_up()
  expect changes_from(tab, merrow.map.old_owners) == sorel
}

test "Hand over by a finger shows at once, and is kept only when it lifts, wherever it has slid" {
  tab = phone.open("/")
  tab.click("Hand over")
  (x, y) = place_of(tab, 5, 3)
  phone.hold_at(tab, x, y)
  expect changes_from(tab, merrow.map.old_owners) == sorel and tab.is_disabled("Undo")
  if each(true, false) {
    tab.cancel_touch()
    expect changes_from(tab, merrow.map.old_owners) == [] and tab.is_disabled("Undo")
  } else {
    phone.slide_to(tab, place_of(tab, 20, 3).0, y)
    phone.release(tab)
    expect changes_from(tab, merrow.map.old_owners) == sorel and tab.is_enabled("Undo")
  }
}
