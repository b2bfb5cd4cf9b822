// A double click or double tap on a dialog's button does what one click does, and no more.
import test_tabs { css }
import ./atlas/merrow
import ./atlas/settlements { sealed, theirs }
import ./hands { changes_from, link_to, listed_tracts, ticked_tracts }
import ./screens { Device, place_of }

with test_tabs

const laptop = Device { width: 1280, height: 800 }
const phone = Device { width: 360, height: 640, has_touch: true }

test "a double press on an answer to a link doesn't paint, and a press a second later does" {
  set_time_limit(120s)
  device = each(laptop, phone)
  (answer, kept) = each(("Compare", sealed), ("Keep mine", sealed), ("Open it", theirs))
  tab = device.open(link_to(sealed))
  tab.visit(link_to(theirs))
  device.double_press(tab, answer)
  expect changes_from(tab, kept) == [] and tab.count(css("dialog")) == 0
  if answer == "Compare" {
    expect tab.is_visible("Both governments agree!")
    expect listed_tracts(tab).size == 5 and ticked_tracts(tab) == []
  }

  (x, y) = place_of(tab, 27, 14)
  device.press_at(tab, x, y)
  expect changes_from(tab, kept) == [(27, 14)]
}

test "a double press on an answer to Start over hands nothing over" {
  set_time_limit(120s)
  device = each(laptop, phone)
  tab = device.open(link_to(sealed))
  for button in ["Hand over", "Start over"] { device.press(tab, button) }
  device.double_press(tab, "Keep it")
  expect changes_from(tab, sealed) == []

  device.press(tab, "Start over")
  device.double_press(tab, "Clear it")
  expect changes_from(tab, merrow.map.old_owners) == []
  device.press(tab, "Undo")
  expect changes_from(tab, sealed) == []
}
