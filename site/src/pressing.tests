// One click or tap on a row that's in view acts on that row, however the papers are scrolled.
import test_tabs { BoundingBox, BrowserTab, css, role, wait }
import ./atlas/settlements { sealed }
import ./rules/helpers { chessboard }
import ./tests/helpers/devices { Device, scroll }
import ./tests/helpers/links { compare, link_to, open_comparison }
import ./tests/helpers/map { cells_in }
import ./tests/helpers/offer_tab { terms_under, tick_box, ticked_tracts }

with test_tabs

fn name_of(tract: Str) -> Text { css(".tract b", text: tract) }

test "in a scrolled tab, one click ticks a tract and moves nothing, and the keys go on from there" {
  set_time_limit(120s)
  device = each(Device { width: 1366, height: 650 }, Device { width: 992, height: 700 })
  tab = open_comparison(device: device)
  scroll(tab, ".paper header", each(80.0, 130.0))
  before = tab.bounding_box(name_of("Land east of Lunel"))
  device.press(tab, tick_box("Land east of Lunel"))
  expect ticked_tracts(tab) == ["Land east of Lunel"]
  expect tab.bounding_box(name_of("Land east of Lunel")) == before
  expect terms_under(tab, "With ticked")
    == "1 (unmet), 0, 0, Aldory +5 (unmet), Aldory +2 (unmet), 906, 25"

  for key in ["ctrl+home", "space"] { tab.press(key) }
  wait(1s)
  expect ticked_tracts(tab) == ["Land east of Bellac", "Land east of Lunel"]
  expect shows_first_row(device, tab)
}

fn shows_first_row(device: Device, tab: BrowserTab) -> Bool {
  row = tab.bounding_boxes(css(".tracts tr:has(.tract)"))[0]
  device.shows(row) and row.y + 1.0 > tab.bounding_box(css(".paper")).y
}

test "after a click on another row's box, Space and Enter don't act on a row that's out of sight" {
  device = Device { width: 1366, height: 650 }
  tab = open_comparison(device: device)
  scroll(tab, ".paper header", 130.0)
  device.press(tab, tick_box("Land east of Lunel"))
  expect not shows_first_row(device, tab)
  tab.press(each("space", "enter"))
  wait(1s)
  expect shows_first_row(device, tab)
  expect ticked_tracts(tab).size + tab.count(css(".spotlight")) == 2
}

test "in a scrolled tab, one click on a name picks its tract" {
  device = Device { width: 1280, height: 720 }
  tab = open_comparison(device: device)
  scroll(tab, ".paper header", 100.0)
  device.press(tab, name_of("Land south of Lunel"))
  expect tab.count(css(".spotlight")) == 1 and ticked_tracts(tab) == []
  expect cells_in(tab, ".spotlight").size == 19
}

test "one click still ticks after Tick none" {
  device = Device { width: 1280, height: 720 }
  tab = open_comparison(device: device)
  tab.click(tick_box("Land east of Lunel"))
  tab.click("Tick none")
  scroll(tab, ".paper header", 100.0)
  device.press(tab, tick_box("Land south of Lunel"))
  expect ticked_tracts(tab) == ["Land south of Lunel"]
  expect terms_under(tab, "With ticked") == "0, 0, 0, Brevia +19 (unmet), Even, 906, 21"
}

fn bellac_row(tab: BrowserTab) -> BoundingBox {
  tab.bounding_boxes(css(".tracts tr:has(.tract)"))[1]
}

test "one tap ticks or picks a tract while the end of the list is below the screen" {
  set_time_limit(120s)
  (width, height) = each((360, 640), (768, 1024))
  device = Device { width, height, has_touch: true }
  tab = open_comparison(device: device)
  tab.visit("/")
  tab.tap(role(:tab, "Offer"))
  row = bellac_row(tab)
  scroll(tab, ".caption", (row.y + row.height).ceil() - F64(height))
  expect device.shows(bellac_row(tab))
  expect not device.shows(tab.bounding_box(name_of("Land south of Lunel")))
  if each(true, false) {
    device.press(tab, tick_box("Bellac"))
    expect ticked_tracts(tab) == ["Bellac"]
    expect terms_under(tab, "With ticked")
      == "0, 0, 0, Aldory +6 (unmet), Aldory +2 (unmet), 1,078 (unmet), 25"
  } else {
    device.press(tab, name_of("Bellac"))
    expect tab.count(css(".spotlight")) == 1 and ticked_tracts(tab) == []
    expect cells_in(tab, ".spotlight") == List.filled_by(6, n => (23 + n, 5))
    expect device.shows(tab.bounding_box(css("#map")))
  }
}

test "one tap ticks a box that's more than half hidden under the list's headings" {
  device = Device { width: 768, height: 1024, has_touch: true }
  tab = device.open(link_to(sealed))
  compare(tab, chessboard())
  scroll(tab, ".tracts", 20.0)
  (box, heading) = (
    tab.bounding_box(tick_box("Land west of Sorel (1 E, 21 N)")),
    tab.bounding_box(css(".tracts th:first-child")),
  )
  expect box.y + box.height / 2.0 < heading.y + heading.height < box.y + box.height - 3.0
  device.press_at(tab, box.x + box.width / 2.0, box.y + box.height - 2.0)
  expect ticked_tracts(tab) == ["Land west of Sorel (1 E, 21 N)"]
}

test "in a tab that's scrolled to its end, unticking doesn't move the list" {
  device = Device { width: 1020, height: 900 }
  tab = open_comparison(device: device)
  tab.click(tick_box("Bellac"))
  tab.click(tick_box("Land south of Lunel"))
  tab.click(tick_box("Bellac"))
  scroll(tab, ".paper header", 5000.0)
  before = tab.bounding_box(css(".tracts"))
  device.press(tab, tick_box("Land south of Lunel"))
  expect ticked_tracts(tab) == [] and tab.bounding_box(css(".tracts")) == before
}

test "during Walk it, a click that's held as the walk moves on picks its leg" {
  set_time_limit(120s)
  device = Device { width: 1366, height: 650 }
  tab = device.open("/")
  tab.click(role(:tab, "Walk"))
  tab.click("Walk it")
  wait(20900ms)
  device.press(tab, css("#leg-18 button"))
  expect tab.count(css("#leg-18 [aria-pressed='true']")) == 1 and tab.is_visible("Walk it")
}
