// In every paper and window, one click or tap on a row that's in view acts on that row, once,
// however the papers are scrolled.
import random
import test_tabs { BoundingBox, BrowserTab, css, role, wait }
import ../../atlas/merrow
import ../../atlas/settlements { flip, sealed, theirs }
import ../../rules/helpers { chessboard, sketch }
import ../helpers/devices { Device, devices, scroll }
import ../helpers/links { compare, link_to, open_comparison, open_proposal }
import ../helpers/offer_tab { terms_under, tick_box, ticked_tracts }
import ../helpers/on_the_map { cells_in }

with test_tabs

fn name_of(tract: Str) -> Text { css(".tract b", text: tract) }

test "in a scrolled tab, one click ticks a tract and moves nothing, and the keys go on from there" {
  set_time_limit(120s)
  device = each(Device { width: 1366, height: 650 }, Device { width: 992, height: 700 })
  tab = open_comparison(device: device)
  scroll(tab, ".paper header", each(80.0, 130.0))
  before = tab.bounding_box(name_of("Land east of Lunel"))
  device.press(tab, tick_box("Land east of Lunel"))
  expect ticked_tracts(tab) == ["Land east of Lunel"]
  expect tab.bounding_box(name_of("Land east of Lunel")) == before
  expect terms_under(tab, "With ticked")
    == "1 (unmet), 0, 0, Aldory +5 (unmet), Aldory +2 (unmet), 906, 25"

  for key in ["ctrl+home", "space"] { tab.press(key) }
  wait(1s)
  expect ticked_tracts(tab) == ["Land east of Bellac", "Land east of Lunel"]
  expect shows_first_row(device, tab)
}

fn shows_first_row(device: Device, tab: BrowserTab) -> Bool {
  row = tab.bounding_boxes(css(".tracts tr:has(.tract)"))[0]
  device.shows(row) and row.y + 1.0 > tab.bounding_box(css(".paper")).y
}

test "after a click on another row's box, Space and Enter don't act on a row that's out of sight" {
  device = Device { width: 1366, height: 650 }
  tab = open_comparison(device: device)
  scroll(tab, ".paper header", 130.0)
  device.press(tab, tick_box("Land east of Lunel"))
  expect not shows_first_row(device, tab)
  tab.press(each("space", "enter"))
  wait(1s)
  expect shows_first_row(device, tab)
  expect ticked_tracts(tab).size + tab.count(css(".spotlight")) == 2
}

test "in a scrolled tab, one click on a name picks its tract" {
  device = Device { width: 1280, height: 720 }
  tab = open_comparison(device: device)
  scroll(tab, ".paper header", 100.0)
  device.press(tab, name_of("Land south of Lunel"))
  expect tab.count(css(".spotlight")) == 1 and ticked_tracts(tab) == []
  expect cells_in(tab, ".spotlight").size == 19
}

test "one click still ticks after Tick none" {
  device = Device { width: 1280, height: 720 }
  tab = open_comparison(device: device)
  tab.click(tick_box("Land east of Lunel"))
  tab.click("Tick none")
  scroll(tab, ".paper header", 100.0)
  device.press(tab, tick_box("Land south of Lunel"))
  expect ticked_tracts(tab) == ["Land south of Lunel"]
  expect terms_under(tab, "With ticked") == "0, 0, 0, Brevia +19 (unmet), Even, 906, 21"
}

fn bellac_row(tab: BrowserTab) -> BoundingBox {
  tab.bounding_boxes(css(".tracts tr:has(.tract)"))[1]
}

test "one tap ticks or picks a tract while the end of the list is below the screen" {
  set_time_limit(120s)
  (width, height) = each((360, 640), (768, 1024))
  device = Device { width, height, has_touch: true }
  tab = open_comparison(device: device)
  tab.visit("/")
  tab.tap(role(:tab, "Offer"))
  row = bellac_row(tab)
  scroll(tab, ".caption", (row.y + row.height).ceil() - F64(height))
  expect device.shows(bellac_row(tab))
  expect not device.shows(tab.bounding_box(name_of("Land south of Lunel")))
  if each(true, false) {
    device.press(tab, tick_box("Bellac"))
    expect ticked_tracts(tab) == ["Bellac"]
    expect terms_under(tab, "With ticked")
      == "0, 0, 0, Aldory +6 (unmet), Aldory +2 (unmet), 1,078 (unmet), 25"
  } else {
    device.press(tab, name_of("Bellac"))
    expect tab.count(css(".spotlight")) == 1 and ticked_tracts(tab) == []
    expect cells_in(tab, ".spotlight") == List.filled_by(6, n => (23 + n, 5))
    expect device.shows(tab.bounding_box(css("#map")))
  }
}

test "one tap ticks a box that's more than half hidden under the list's headings" {
  device = Device { width: 768, height: 1024, has_touch: true }
  tab = device.open(link_to(sealed))
  compare(tab, chessboard())
  scroll(tab, ".tracts", 20.0)
  (box, heading) = (
    tab.bounding_box(tick_box("Land west of Sorel (1 E, 21 N)")),
    tab.bounding_box(css(".tracts th:first-child")),
  )
  expect box.y + box.height / 2.0 < heading.y + heading.height < box.y + box.height - 3.0
  device.press_at(tab, box.x + box.width / 2.0, box.y + box.height - 2.0)
  expect ticked_tracts(tab) == ["Land west of Sorel (1 E, 21 N)"]
}

test "in a tab that's scrolled to its end, unticking doesn't move the list" {
  device = Device { width: 1020, height: 900 }
  tab = open_comparison(device: device)
  tab.click(tick_box("Bellac"))
  tab.click(tick_box("Land south of Lunel"))
  tab.click(tick_box("Bellac"))
  scroll(tab, ".paper header", 5000.0)
  before = tab.bounding_box(css(".tracts"))
  device.press(tab, tick_box("Land south of Lunel"))
  expect ticked_tracts(tab) == [] and tab.bounding_box(css(".tracts")) == before
}

test "during Walk it, a click that's held as the walk moves on picks its leg" {
  set_time_limit(120s)
  device = Device { width: 1366, height: 650 }
  tab = device.open("/")
  tab.click(role(:tab, "Walk"))
  tab.click("Walk it")
  wait(20900ms)
  device.press(tab, css("#leg-18 button"))
  expect tab.count(css("#leg-18 [aria-pressed='true']")) == 1 and tab.is_visible("Walk it")
}

// A row is known by its `words`, and it's picked or ticked if it matches `on`.
table Control | paper: Str | row: Str                 | part: Str | words: Str | on: Str {
  piece       | "Enclaves" | "[role=treeitem]"        | ".piece"  | ".piece"   | "[aria-selected=true]"
  road        | "Roads"    | ".paper li"              | ".choice" | "b"        | ":has([aria-pressed=true])"
  leg         | "Walk"     | ".passage li"            | ".choice" | ".choice"  | ":has([aria-pressed=true])"
  name        | "Offer"    | ".tracts tr:has(.tract)" | ".tract"  | ".tract"   | ":has([aria-pressed=true])"
  box         | "Offer"    | ".tracts tr:has(.tract)" | "input"   | ".tract"   | ":has(:checked)"
}

fn Control.all_rows(self, tab: BrowserTab) -> List<Text> { tab.texts(css("{@row} {@words}")) }
fn Control.rows_on(self, tab: BrowserTab) -> List<Text> { tab.texts(css("{@row}{@on} {@words}")) }

fn Control.places(self, tab: BrowserTab) -> List<BoundingBox> {
  tab.bounding_boxes(css("{@row} {@part}"))
}

fn bottom_of(box: BoundingBox) -> F64 { box.y + box.height }

// The heights in the window between which rows can be seen.
fn view_of(device: Device, tab: BrowserTab) -> (F64, F64) {
  var top = 0.0, bottom = F64(device.height)
  for box in tab.bounding_boxes(css(".paper, .passages, .tracts")) {
    (top, bottom) = (max(top, box.y), min(bottom, bottom_of(box)))
  }

  if tab.count(css(".tracts")) > 0 {
    top = max(top, bottom_of(tab.bounding_box(css(".tracts th:last-child"))))
  }

  (top, bottom)
}

// Scrolls the list, the tab and the page, and may take the focus away from them first.
fn wander(tab: BrowserTab, edit rng: random.Rng) {
  if rng.below(3) > 0 { tab.focus(css("#map")) }
  if tab.count(css(".passages, .tracts")) > 0 {
    for pixels in [-5000, rng.below(500)] { scroll(tab, ".passages, .tracts", F64(pixels)) }
  }

  for pixels in [-5000, rng.below(250)] { scroll(tab, ".paper > :first-child", F64(pixels)) }
  for pixels in [5000, -rng.below(200)] { scroll(tab, ".caption", F64(pixels)) }
}

// Presses the first or last row in view, or any other, at its top or bottom. Returns false if
// there's none in view.
fn press_a_row(device: Device, tab: BrowserTab, control: Control, edit rng: random.Rng) -> Bool {
  (top, bottom) = view_of(device, tab)
  (rows, places, were_on) = (control.all_rows(tab), control.places(tab), control.rows_on(tab))
  var in_view = List<(Int, F64)>()
  for at, place in places {
    (from, to) = (max(place.y, top) + 2.0, min(bottom_of(place), bottom) - 2.0)
    if from <= to { in_view.extend([(at, from), (at, to)]) }
  }

  if in_view.is_empty() { return false }
  (at, y) = in_view[[0, in_view.size - 1, rng.below(in_view.size)][rng.below(3)]]
  device.press_at(tab, places[at].x + places[at].width / 2.0, y)

  // A second press takes a tick or a pick back, except in a tree. Only ticks add up.
  is_on = control == :piece or not were_on.has(rows[at])
  expected =
    rows.filter(row => if row == rows[at] { is_on } else { control == :box and were_on.has(row) })
  expect (device, control, control.rows_on(tab)) == (device, control, expected)
  if control == :box { expect (device, control.places(tab)) == (device, places) }
  true
}

test "wherever the list, the tab and the page are scrolled to, a press acts on just its row" {
  set_time_limit(180s)
  (number, is_long) = (each(0..devices().size), each(false, true))
  device = devices()[number]
  var rng = random.new(2 * number + Int(is_long))
  with_scraps = flip(merrow.map.old_owners, [(27, 21), (29, 21), (31, 21)])
  tab = device.open(link_to(if is_long { with_scraps } else { sealed }))
  compare(tab, if is_long { chessboard() } else { theirs })
  for control in Control.all.filter(it => is_long or it.paper == "Offer") {
    tab.click(role(:tab, control.paper))
    var presses = 0
    for _ in 0..30 {
      wander(tab, edit rng)
      presses += Int(press_a_row(device, tab, control, edit rng))
      if presses == 4 { break }
    }

    expect presses == 4
  }
}

test "at any width, ticks don't change the height of what's in the Offer tab" {
  set_time_limit(180s)
  tab = open_proposal(sealed)
  compare(tab, each(theirs, sketch([]), chessboard()))
  var heights = List<List<F64>>()
  for button in ["Tick all", "Tick none"] {
    tab.click(button)
    heights.push([360, 375, 390, 412, 992, 1005, 1020, 1035, 1050, 1080].map(width => {
      tab.resize(width, 640)
      expect not tab.overflows_horizontally(css(".paper, .data-table, th, td"))
      tab.bounding_box(css(".package")).height
    }))
  }

  expect heights[0] == heights[1]
}

test "during Walk it, a press picks its leg at any moment of a step" {
  set_time_limit(180s)
  device = Device { width: 1366, height: 650, has_touch: each(false, true) }
  tab = device.open("/")
  tab.click(role(:tab, "Walk"))
  for fifth in 0..5 {
    leg = 20 + 10 * fifth
    tab.click(css("#leg-{leg} button"))
    tab.click("Walk it")
    wait(6100ms + 200ms * fifth)
    device.press(tab, css("#leg-{leg + 5} button"))
    expect tab.count(css("#leg-{leg + 5} [aria-pressed=true]")) == 1 and tab.is_visible("Walk it")
  }
}
