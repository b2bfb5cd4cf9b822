// Each name can be read in full, with nothing cut off or scrolling sideways.
import test_tabs { BrowserTab, css, role, wait }
import ./atlas/settlements { flip }
import ./atlas/wager
import ./rules/helpers { at, rings }
import ./rules/territory { Territory }
import ./tests/helpers/links { compare, open_comparison, open_proposal }

with test_tabs

// The papers are at their narrowest in these windows.
const widths = [360, 992]

fn expect_to_fit(tab: BrowserTab, rows: Str, names: Str) {
  for width in widths {
    tab.resize(width, 640)
    wait(1s)
    expect not tab.overflows_horizontally(css("html, .paper, {rows}, {rows} *"))
    (boxes, paper) = (tab.bounding_boxes(css(rows)), tab.bounding_box(css(".paper")))
    for index, name in tab.bounding_boxes(css(names)) {
      row = boxes[index]
      expect name.x + name.width <= min(row.x + row.width, paper.x + paper.width)
      expect row.y <= name.y and name.y + name.height <= row.y + row.height
    }
  }
}

// Ten nested enclaves, of which the innermost is one cell that's south of Trumpington.
fn deepest() -> Territory {
  var owners = rings()
  for column in 10..22 {
    for row in [10, 11] { owners[at(column, row)] = :brevia }
  }

  flip(owners, [(19, 10)])
}

test "the longest names fit the Enclaves tab, however deeply they're nested" {
  set_time_limit(120s)
  (owners, name) = each(
    (wager.map.old_owners, "Land south of Trumpington"),
    (deepest(), "Land south of Trumpington (19 E, 11 N)"),
  )
  tab = open_proposal(owners, on: :wager)
  tab.click(role(:tab, "Enclaves"))
  expect tab.texts(css(".piece b")).has(name)
  expect_to_fit(tab, "[role=treeitem]", ".piece")
}

test "they fit the walk and the treaty" {
  set_time_limit(120s)
  tab = open_proposal(deepest(), on: :wager)
  tab.click(role(:tab, "Walk"))
  expect tab.texts(css(".passage h3")).has("Round Land south of Trumpington (19 E, 11 N), 4 km")
  for width in widths {
    tab.resize(width, 640)
    expect not tab.overflows_horizontally(css("html, .paper, .passages, .passage h3"))
  }

  tab.resize(360, 640)
  tab.click("Treaty")
  expect not tab.overflows_horizontally(css("html, dialog, dialog :is(article, h3, .clause)"))
}

test "each of the offer's five tracts fits its cell" {
  expect_to_fit(open_comparison(), ".tracts td:has(.tract)", ".tract b")
}

test "so do the longest names of tracts" {
  mine = flip(wager.map.old_owners, [(0, 0)])
  tab = open_proposal(mine, on: :wager)
  compare(tab, flip(mine, [(19, 4), (19, 9), (20, 10)]), on: :wager)
  expect tab.texts(css(".tract b")) == [
    "Land north of Trumpington",
    "Land south of Trumpington (19 E, 12 N)",
    "Land south of Trumpington (20 E, 11 N)",
  ]
  expect_to_fit(tab, ".tracts td:has(.tract)", ".tract b")
}
