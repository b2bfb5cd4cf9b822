// A pinch leaves the proposal, Undo and Redo as they were, whichever tool is in hand.
import test_tabs { BrowserTab, css, wait }
import ./atlas/merrow
import ./hands { changes_from }
import ./screens { Device, place_of }

with test_tabs

const phone = Device { width: 390, height: 844, has_touch: true }

// Puts a finger on 20 E, 8 N and another 40 pixels from it, spreads them, and lifts them in turn.
fn pinch(tab: BrowserTab, first_up: Int) {
  (x, y) = place_of(tab, 20, 13)
  tab.finger_down(css("html"), x, y)
  tab.finger_down(css("html"), x + 40.0, y, finger: 2)
  tab.finger_move(css("html"), x - 30.0, y)
  tab.finger_move(css("html"), x + 70.0, y, finger: 2)
  for finger in [first_up, 3 - first_up] { tab.finger_up(finger: finger) }
}

test "a pinch paints and saves nothing, and a tap afterward hands over as usual" {
  set_time_limit(120s)
  tab = phone.open("/")
  tab.click(each("Hand over", "Aldory"))
  pinch(tab, each(1, 2))
  expect changes_from(tab, merrow.map.old_owners) == [] and tab.is_disabled("Undo")
  if each(false, true) { tab.reload() }
  expect changes_from(tab, merrow.map.old_owners) == [] and tab.is_disabled("Undo")

  tab.click("Hand over")
  (x, y) = place_of(tab, 5, 3)
  phone.press_at(tab, x, y)
  expect changes_from(tab, merrow.map.old_owners) == hands.sorel and tab.is_enabled("Undo")
}

test "with Move, a pinch zooms" {
  tab = phone.open("/")
  tab.click("Move")
  whole = tab.bounding_box(css("#map"))
  pinch(tab, 1)
  wait(1s)
  expect tab.bounding_box(css("#map")).width > 2.0 * whole.width
  expect changes_from(tab, merrow.map.old_owners) == []
}
