// In any window of at least 360 by 640, nothing is cut off or scrolls sideways, each name can be
// read in full, and the map stays in view while the papers are used.
import test_tabs { BrowserTab, css, open_tab, role, wait }
import ../../atlas/merrow
import ../../atlas/settlements { flip, sealed }
import ../../atlas/wager
import ../../rules/helpers { at, chessboard, dots, rings, sketch }
import ../../rules/territory { Country, Territory }
import ../helpers/devices { Device, devices, small_phone }
import ../helpers/links { compare, link_to, open_comparison, open_proposal }
import ../helpers/offer_tab { listed_tracts, tick_box }
import ../helpers/on_the_map { cells_in }

with test_tabs

test "the page fits a phone, and a small laptop shows all of the terms" {
  tab = open_tab("/?sheet=wager")
  tab.resize(360, 740)
  for paper in ["Exchange", "Enclaves", "Roads", "Walk", "Offer"] {
    tab.click(role(:tab, paper))
    expect not tab.overflows_horizontally(css("html"))
  }

  tab.resize(1366, 700)
  terms = tab.bounding_box(css(".terms"))
  expect terms.y + terms.height <= 700.0
}

test "all seven terms fit a small laptop and a phone, even with their widest figures" {
  tab = open_proposal(each(sketch([]), dots()))
  tab.resize(1366, 700)
  terms = tab.bounding_boxes(css(".term"))
  expect terms.size == 7 and terms.all(it => it.y + it.height <= 700.0)
  for width in [1366, 992, 673, 360] {
    tab.resize(width, 700)
    expect not tab.overflows_horizontally(css("html, .terms, .term"))
  }
}

test "the tabs and tables fit their panel, even with their widest figures" {
  set_time_limit(120s)
  (mine, offered) = each((sealed, chessboard()), (sketch([]), dots()), (dots(), sealed))
  tab = open_proposal(mine)
  compare(tab, offered)
  for paper in ["Offer", "Exchange"] {
    tab.click(role(:tab, paper))
    for (width, height) in [(992, 700), (360, 640)] {
      tab.resize(width, height)
      expect not tab.overflows_horizontally(css(`[role="tablist"], .paper, .data-table, th, td`))
    }
  }
}

test "the legend fits under the map" {
  tab = open_tab("/")
  for width in [360, 672, 673, 991, 992] {
    tab.resize(width, 640)
    expect tab.bounding_box(css(".legend")).height <= tab.bounding_box(css(".caption")).height
  }
}

test "ten nested enclaves can all be read, even on a phone" {
  tab = open_proposal(rings())
  tab.resize(360, 740)
  tab.click(role(:tab, "Enclaves"))
  expect tab.texts(css(`[aria-level="11"] small`))
    == ["24 km² of Aldory, inside Land south of Vauclair (11 E, 12 N)"]
  innermost = tab.bounding_box(css(`[aria-level="11"] .piece`))
  expect innermost.x + innermost.width <= 345.0
}

test "thousands of residents are written with a comma, and their row fits a phone" {
  tab = open_proposal(sealed)
  tab.resize(360, 640)
  compare(tab, List.filled(704, Country.aldory))
  expect listed_tracts(tab) == ["Montbrev to Aldory 346 31 4,026"]
  expect not tab.overflows_horizontally(css("html, .paper, .data-table, th, td"))
}

// The papers are at their narrowest in these windows.
const widths = [360, 992]

fn expect_to_fit(tab: BrowserTab, rows: Str, names: Str) {
  for width in widths {
    tab.resize(width, 640)
    wait(1s)
    expect not tab.overflows_horizontally(css("html, .paper, {rows}, {rows} *"))
    (boxes, paper) = (tab.bounding_boxes(css(rows)), tab.bounding_box(css(".paper")))
    for index, name in tab.bounding_boxes(css(names)) {
      row = boxes[index]
      expect name.x + name.width <= min(row.x + row.width, paper.x + paper.width)
      expect row.y <= name.y and name.y + name.height <= row.y + row.height
    }
  }
}

// Ten nested enclaves, of which the innermost is one cell that's south of Trumpington.
fn deepest() -> Territory {
  var owners = rings()
  for column in 10..22 {
    for row in [10, 11] { owners[at(column, row)] = :brevia }
  }

  flip(owners, [(19, 10)])
}

test "the longest names fit the Enclaves tab, however deeply they're nested" {
  set_time_limit(120s)
  (owners, name) = each(
    (wager.map.old_owners, "Land south of Trumpington"),
    (deepest(), "Land south of Trumpington (19 E, 11 N)"),
  )
  tab = open_proposal(owners, on: :wager)
  tab.click(role(:tab, "Enclaves"))
  expect tab.texts(css(".piece b")).has(name)
  expect_to_fit(tab, "[role=treeitem]", ".piece")
}

test "they fit the walk and the treaty" {
  set_time_limit(120s)
  tab = open_proposal(deepest(), on: :wager)
  tab.click(role(:tab, "Walk"))
  expect tab.texts(css(".passage h3")).has("Round Land south of Trumpington (19 E, 11 N), 4 km")
  for width in widths {
    tab.resize(width, 640)
    expect not tab.overflows_horizontally(css("html, .paper, .passages, .passage h3"))
  }

  tab.resize(360, 640)
  tab.click("Treaty")
  expect not tab.overflows_horizontally(css("html, dialog, dialog :is(article, h3, .clause)"))
}

test "each of the offer's five tracts fits its cell" {
  expect_to_fit(open_comparison(), ".tracts td:has(.tract)", ".tract b")
}

test "so do the longest names of tracts" {
  mine = flip(wager.map.old_owners, [(0, 0)])
  tab = open_proposal(mine, on: :wager)
  compare(tab, flip(mine, [(19, 4), (19, 9), (20, 10)]), on: :wager)
  expect tab.texts(css(".tract b")) == [
    "Land north of Trumpington",
    "Land south of Trumpington (19 E, 12 N)",
    "Land south of Trumpington (20 E, 11 N)",
  ]
  expect_to_fit(tab, ".tracts td:has(.tract)", ".tract b")
}

fn expect_map_and_leg(device: Device, tab: BrowserTab, index: Int) {
  leg = css("#leg-{index} [aria-pressed='true']")
  (map, words) = (tab.bounding_box(css("#map")), tab.bounding_box(leg))
  expect device.shows(map)
  expect device.shows(words)

  // Pointing fails if the words are covered there, or scrolled out of their list.
  for y in [2.0, words.height - 2.0] { tab.point_at(leg, words.width / 2.0, y) }
}

test "on a tablet, Walk it shows the whole map and the words of the 21st leg, and of the last" {
  set_time_limit(180s)
  device = each(Device { width: 900, height: 700 }, Device { width: 768, height: 1024 })
  tab = device.open("/")
  tab.click(role(:tab, "Walk"))
  tab.click("Walk it")
  wait(20500ms)
  expect_map_and_leg(device, tab, 20)
  last = tab.count(css(".passage li")) - 1
  wait(1s * (last - 20))
  expect_map_and_leg(device, tab, last)
}

test "in any window, the map stays in view for each kind of pick, and with each leg's words" {
  set_time_limit(180s)
  device = devices()[each(0..devices().size)]
  with_scrap = flip(merrow.map.old_owners, [(31, 21)])
  tab = device.open(link_to(with_scrap))
  for (paper, row) in [
    ("Enclaves", css(".piece b", text: "Sorel")),
    ("Enclaves", css(".piece b", text: "Land east of Farthing")),
    ("Roads", css(".choice", showing: "Mill Road")),
    ("Walk", css("#leg-100 button")),
  ] {
    tab.click(role(:tab, paper))
    tab.click(row)
    expect tab.count(css(".spotlight")) == 1
    expect (device, device.shows(tab.bounding_box(css("#map")))) == (device, true)
  }

  // With nothing picked, the walk has to scroll back to its first leg from the foot of the page.
  tab.click(css("#leg-100 button"))
  tab.scroll_by(css(".caption"), 0.0, 5000.0)
  tab.click("Walk it")
  wait(500ms)
  for index in 0..8 {
    expect_map_and_leg(device, tab, index)
    wait(1s)
  }
}

test "the keys reach each end of 652 scraps, with neither the row nor the map hidden" {
  set_time_limit(180s)
  device = Device { width: each(360, 900, 992), height: 640 }
  tab = device.open(link_to(chessboard()))
  tab.click(role(:tab, "Enclaves"))
  for (key, name) in [
    ("end", "Land east of Farthing (31 E, 0 N)"),
    ("home", "Land west of Sorel (1 E, 21 N)"),
  ] {
    tab.press_in(css(`[role="tree"]`), key)
    tab.press("enter")
    wait(1s)
    (map, row) = (tab.bounding_box(css(".sheet")), tab.bounding_box(css(".piece b", text: name)))
    expect device.shows(map) and device.shows(row) and not map.overlaps(row)
  }
}

test "Compare brings its tab into view, which fits its panel, and a tract is picked with the map in view" {
  set_time_limit(120s)
  device = each(small_phone, Device { width: 992, height: 700 })
  tab = open_comparison(device: device)
  wait(1s)
  (map, tabs) = (tab.bounding_box(css(".sheet")), tab.bounding_box(css(`[role="tablist"]`)))
  expect device.shows(tabs) and not map.overlaps(tabs)
  expect not tab.overflows_horizontally(css(`html, [role="tablist"], .paper, .data-table, th, td`))
  tab.click(css(".tract b", text: "Bellac"))
  expect cells_in(tab, ".spotlight") == List.filled_by(6, n => (23 + n, 5))
  expect device.shows(tab.bounding_box(css("#map")))
}

test "the keys reach, pick and tick each end of 352 tracts, with neither the row nor the map hidden" {
  set_time_limit(180s)
  device = Device { width: each(360, 900, 992), height: 640 }
  tab = device.open(link_to(sealed))
  compare(tab, chessboard())
  for (key, name, cell) in [
    ("ctrl+end", "Land east of Farthing (31 E, 0 N)", (31, 21)),
    ("ctrl+home", "Land west of Sorel (1 E, 21 N)", (1, 0)),
  ] {
    tab.press_in(css(`[role="grid"]`), key)
    for next in ["enter", "space"] { tab.press(next) }
    wait(1s)
    expect cells_in(tab, ".spotlight") == [cell] and tab.is_checked(tick_box(name))
    (map, row) = (tab.bounding_box(css(".sheet")), tab.bounding_box(css(".tract b", text: name)))
    paper = tab.bounding_box(css(".paper"))
    expect device.shows(map) and device.shows(row) and not map.overlaps(row)
    expect paper.y <= row.y and row.y + row.height <= paper.y + paper.height
  }
}
