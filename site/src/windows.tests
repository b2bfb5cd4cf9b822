// The map stays in view while the papers are used, in any window of at least 360 by 640.
import test_tabs { BrowserTab, css, role, wait }
import ./atlas/merrow
import ./atlas/settlements { flip, sealed }
import ./rules/helpers { chessboard }
import ./tests/helpers/devices { Device, devices, small_phone }
import ./tests/helpers/links { compare, link_to, open_comparison }
import ./tests/helpers/map { cells_in }
import ./tests/helpers/offer_tab { tick_box }

with test_tabs

fn expect_map_and_leg(device: Device, tab: BrowserTab, index: Int) {
  leg = css("#leg-{index} [aria-pressed='true']")
  (map, words) = (tab.bounding_box(css("#map")), tab.bounding_box(leg))
  expect device.shows(map)
  expect device.shows(words)

  // Pointing fails if the words are covered there, or scrolled out of their list.
  for y in [2.0, words.height - 2.0] { tab.point_at(leg, words.width / 2.0, y) }
}

test "on a tablet, Walk it shows the whole map and the words of the 21st leg, and of the last" {
  set_time_limit(180s)
  device = each(Device { width: 900, height: 700 }, Device { width: 768, height: 1024 })
  tab = device.open("/")
  tab.click(role(:tab, "Walk"))
  tab.click("Walk it")
  wait(20500ms)
  expect_map_and_leg(device, tab, 20)
  last = tab.count(css(".passage li")) - 1
  wait(1s * (last - 20))
  expect_map_and_leg(device, tab, last)
}

test "in any window, the map stays in view for each kind of pick, and with each leg's words" {
  set_time_limit(180s)
  device = devices()[each(0..devices().size)]
  with_scrap = flip(merrow.map.old_owners, [(31, 21)])
  tab = device.open(link_to(with_scrap))
  for (paper, row) in [
    ("Enclaves", css(".piece b", text: "Sorel")),
    ("Enclaves", css(".piece b", text: "Land east of Farthing")),
    ("Roads", css(".choice", showing: "Mill Road")),
    ("Walk", css("#leg-100 button")),
  ] {
    tab.click(role(:tab, paper))
    tab.click(row)
    expect tab.count(css(".spotlight")) == 1
    expect (device, device.shows(tab.bounding_box(css("#map")))) == (device, true)
  }

  // With nothing picked, the walk has to scroll back to its first leg from the foot of the page.
  tab.click(css("#leg-100 button"))
  tab.scroll_by(css(".caption"), 0.0, 5000.0)
  tab.click("Walk it")
  wait(500ms)
  for index in 0..8 {
    expect_map_and_leg(device, tab, index)
    wait(1s)
  }
}

test "the keys reach each end of 652 scraps, with neither the row nor the map hidden" {
  set_time_limit(180s)
  device = Device { width: each(360, 900, 992), height: 640 }
  tab = device.open(link_to(chessboard()))
  tab.click(role(:tab, "Enclaves"))
  for (key, name) in [
    ("end", "Land east of Farthing (31 E, 0 N)"),
    ("home", "Land west of Sorel (1 E, 21 N)"),
  ] {
    tab.press_in(css(`[role="tree"]`), key)
    tab.press("enter")
    wait(1s)
    (map, row) = (tab.bounding_box(css(".sheet")), tab.bounding_box(css(".piece b", text: name)))
    expect device.shows(map) and device.shows(row) and not map.overlaps(row)
  }
}

test "Compare brings its tab into view, which fits its panel, and a tract is picked with the map in view" {
  set_time_limit(120s)
  device = each(small_phone, Device { width: 992, height: 700 })
  tab = open_comparison(device: device)
  wait(1s)
  (map, tabs) = (tab.bounding_box(css(".sheet")), tab.bounding_box(css(`[role="tablist"]`)))
  expect device.shows(tabs) and not map.overlaps(tabs)
  expect not tab.overflows_horizontally(css(`html, [role="tablist"], .paper, .data-table, th, td`))
  tab.click(css(".tract b", text: "Bellac"))
  expect cells_in(tab, ".spotlight") == List.filled_by(6, n => (23 + n, 5))
  expect device.shows(tab.bounding_box(css("#map")))
}

test "the keys reach, pick and tick each end of 352 tracts, with neither the row nor the map hidden" {
  set_time_limit(180s)
  device = Device { width: each(360, 900, 992), height: 640 }
  tab = device.open(link_to(sealed))
  compare(tab, chessboard())
  for (key, name, cell) in [
    ("ctrl+end", "Land east of Farthing (31 E, 0 N)", (31, 21)),
    ("ctrl+home", "Land west of Sorel (1 E, 21 N)", (1, 0)),
  ] {
    tab.press_in(css(`[role="grid"]`), key)
    for next in ["enter", "space"] { tab.press(next) }
    wait(1s)
    expect cells_in(tab, ".spotlight") == [cell] and tab.is_checked(tick_box(name))
    (map, row) = (tab.bounding_box(css(".sheet")), tab.bounding_box(css(".tract b", text: name)))
    paper = tab.bounding_box(css(".paper"))
    expect device.shows(map) and device.shows(row) and not map.overlaps(row)
    expect paper.y <= row.y and row.y + row.height <= paper.y + paper.height
  }
}
