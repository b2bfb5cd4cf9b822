// The map holds still under a press, so that the press acts only on what it pointed at.
import test_tabs { BrowserTab, css, role }
import ./atlas/merrow
import ./atlas/settlements { sealed, theirs }
import ./hands { changes_from, compare, link_to }
import ./screens { Device, place_of, scroll }

with test_tabs

fn scroll_to_end(tab: BrowserTab) { scroll(tab, ".caption", 5000.0) }

// Presses the middle of a cell, and moves a pixel sideways before lifting.
fn press_and_slip(device: Device, tab: BrowserTab, column: Int, row: Int) {
  (x, y) = place_of(tab, column, row)
  device.hold_at(tab, x, y)
  device.slide_to(tab, x + 1.0, y)
  device.release(tab)
}

test "at the end of a tablet's page, a double press on Sorel hands over just Sorel" {
  device = Device { width: 800, height: 1280, has_touch: each(true, false) }
  tab = device.open("/")
  tab.click("Hand over")
  scroll_to_end(tab)
  sorel = place_of(tab, 5, 3)
  device.press_quickly(tab, [sorel, sorel])
  expect changes_from(tab, merrow.map.old_owners) == hands.sorel
  tab.click("Undo")
  expect changes_from(tab, merrow.map.old_owners) == [] and tab.is_disabled("Undo")
}

test "there, a press with a brush that slips by a pixel paints one cell" {
  set_time_limit(120s)
  (width, height, has_touch) = each((800, 1280, true), (820, 1180, true), (700, 1100, false))
  device = Device { width, height, has_touch }
  tab = device.open(link_to(sealed))
  tab.click(role(:tab, "Walk"))
  scroll_to_end(tab)
  press_and_slip(device, tab, 20, 15)
  expect changes_from(tab, sealed) == [(20, 15)]
}

test "there, a double tap on a tab opens it and paints nothing" {
  device = Device { width: 820, height: 1180, has_touch: true }
  tab = device.open(link_to(sealed))
  compare(tab, theirs)
  tab.click("Brevia")
  scroll_to_end(tab)
  device.double_press(tab, role(:tab, "Enclaves"))
  expect tab.is_visible("No enclaves are left.") and changes_from(tab, sealed) == []
}
