// The map holds still under a press, so that the press acts only on what it pointed at.
import test_tabs { BrowserTab, css, role, wait }
import ../../atlas/merrow
import ../../atlas/settlements { sealed }
import ../helpers/devices { Device, laptop, place_of, scroll, scroll_to_end }
import ../helpers/links { link_to, open_comparison }
import ../helpers/on_the_map { changes_from, start_over }

with test_tabs

// Presses the middle of a cell, and moves a pixel sideways before lifting.
fn press_and_slip(device: Device, tab: BrowserTab, column: Int, row: Int) {
  (x, y) = place_of(tab, column, row)
  device.hold_at(tab, x, y)
  device.slide_to(tab, x + 1.0, y)
  device.release(tab)
}

test "at the end of a tablet's page, a press with a brush that slips by a pixel paints one cell" {
  set_time_limit(120s)
  (width, height, has_touch) = each((800, 1280, true), (820, 1180, true), (700, 1100, false))
  device = Device { width, height, has_touch }
  tab = device.open(link_to(sealed))
  tab.click(role(:tab, "Walk"))
  scroll_to_end(tab)
  press_and_slip(device, tab, 20, 15)
  expect changes_from(tab, sealed) == [(20, 15)]
}

// Short and tall windows, on each side of each change of layout.
const windows = [
  (360, 640), (360, 1200), (700, 1100), (800, 1280), (991, 640), (991, 1400), (992, 640),
]

test "in any window, however it's scrolled, neither painting nor turning the papers moves the map" {
  set_time_limit(180s)
  (width, height) = windows[each(0..windows.size)]
  tab = open_comparison(device: Device { width, height })
  start_over(tab)
  for pixels in [40.0, 200.0, 5000.0] {
    for paper in ["Exchange", "Enclaves", "Roads", "Walk", "Offer"] {
      for distance in [-5000.0, pixels] { scroll(tab, ".caption", distance) }
      before = tab.bounding_box(css("#map"))
      tab.fire_event(role(:tab, paper), "click")
      expect tab.attribute(role(:tab, paper), "aria-selected") == "true"
      expect (pixels, paper, tab.bounding_box(css("#map"))) == (pixels, paper, before)

      // Between the old border and the sealed proposal, nearly all that's under the map changes.
      for (key, banners) in [("ctrl+z", 1), ("ctrl+shift+z", 0)] {
        tab.press(key)
        expect tab.count(css(".accord")) == banners
        expect (pixels, paper, tab.bounding_box(css("#map"))) == (pixels, paper, before)
      }
    }
  }
}

test "nor does Walk it move the map under a press that's held" {
  set_time_limit(120s)
  (device, is_zoomed) =
    each((laptop, true), (Device { width: 800, height: 1280, has_touch: true }, false))
  tab = device.open("/")
  if is_zoomed { tab.click("Zoom in") }
  tab.click(role(:tab, "Walk"))
  tab.click("Walk it")
  wait(if is_zoomed { 1500ms } else { 20500ms })
  scroll(tab, ".caption", -5000.0)

  // This cell is Brevia's already, so the press itself changes nothing.
  tab.press("b")
  before = tab.bounding_box(css("#map"))
  (x, y) = place_of(tab, 20, 15)
  device.hold_at(tab, x, y)
  wait(20s)
  expect tab.bounding_box(css("#map")) == before
  device.slide_to(tab, x + 1.0, y)
  device.release(tab)
  expect changes_from(tab, merrow.map.old_owners) == []
}

// A pan, a zoom or a turn of the wheel takes a moment to finish, so a press can begin during one.
test "if the map moves all the same, a press that stays on its spot paints only its own cell" {
  device = Device { width: 800, height: 1280, has_touch: each(true, false) }
  tab = device.open(link_to(sealed))
  (x, y) = place_of(tab, 25, 15)
  device.hold_at(tab, x, y)
  tab.fire_event("Zoom in", "click")
  wait(1s)
  expect place_of(tab, 25, 15).0 > x + 40.0
  device.slide_to(tab, x + 1.0, y)
  device.release(tab)
  expect changes_from(tab, sealed) == [(25, 15)]
}
