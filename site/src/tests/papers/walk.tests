// The Walk tab writes the border out leg by leg, and Walk it goes through the legs.
import test_tabs { BrowserTab, css, open_tab, role, wait }
import ../../atlas/merrow
import ../../rules/helpers { at }
import ../../rules/territory { Territory }
import ../../words/walker
import ../helpers/on_the_map { hand_over, hand_over_enclaves, stroke }

with test_tabs

fn open_walk() -> BrowserTab {
  tab = open_tab("/")
  tab.click(role(:tab, "Walk"))
  tab
}

test "the walk on the page retraces the border that was painted" {
  tab = open_walk()
  stroke(tab, [(17, 4), (18, 4)])
  stroke(tab, [(30, 19)])
  var painted: Territory = copy merrow.map.old_owners
  for cell in [at(17, 4), at(18, 4), at(30, 19)] { painted[cell] = :aldory }
  expect tab.is_visible(walker.conventions)
  walker.expect_to_retrace(tab.texts(css(".passage :is(h3, p, li)")), merrow.map, painted)
}

test "each marker in the walk stands at its reference, on the map and on the treaty's copy" {
  set_time_limit(120s)
  tab = open_walk()
  sentences = tab.texts(css(".passage :is(p, li)")).filter(it => it.contains(" marker "))
  markers = Set.of(sentences.map(it => walker.read_marker(it)))
  expect markers.size > 100
  drawing = each("#map", "dialog")
  if drawing == "dialog" { tab.click("Treaty") }
  expect tab.count(css("{drawing} .marker")) == markers.size
  for (number, (east, north)) in markers {
    place = "translate({40 * east} {40 * (22 - north)})"
    expect tab.texts(css("{drawing} .marker[transform='{place}']")) == ["{number}"]
  }
}

test "a border can be wiped out, and a new one gets its markers and its words" {
  tab = open_walk()
  hand_over_enclaves(tab)
  hand_over(tab, [(0, 0)])
  expect tab.is_visible("One country has the whole map, so there's no border to walk.")
  tab.click("Aldory")
  stroke(tab, [(0, 0), (2, 0)])
  expect tab.texts(css(".summary")) == ["4 km and 3 markers"]
  expect tab.texts(css(".passage :is(h3, p, li)")) == [
    "From the western edge to the northern, 4 km",
    "Begin at marker 1 (0 E, 21 N).",
    "Go east 3 km to marker 2 (3 E, 21 N).",
    "Turn left and go north 1 km to marker 3 (3 E, 22 N).",
    "There the border leaves the map.",
  ]
  expect tab.texts(css(".marker")) == ["1", "2", "3"]
  expect tab.attribute(css(".marker", text: "2"), "transform") == "translate(120 40)"
}

test "the tour goes leg by leg, carries on after a pause, and ends by itself" {
  set_time_limit(120s)
  tab = open_walk()
  tab.click("Walk it")
  expect tab.attribute(css(".spotlight"), "d") == "M680 880L680 800"
  wait(1500ms)
  tab.click("Pause")
  wait(5s)
  tab.click("Walk it")
  expect tab.attribute(css(".spotlight"), "d") == "M680 800L640 800"
  expect tab.attribute(css(".trodden"), "d") == "M680 880L680 800"
  wait(10m)
  expect tab.is_visible("Walk it") and tab.count(css(".spotlight")) == 0
}

test "painting stops the tour, since its legs have changed" {
  tab = open_walk()
  tab.click("Walk it")
  stroke(tab, [(20, 0)])
  wait(3s)
  expect tab.is_visible("Walk it") and tab.count(css(".spotlight")) == 0
}

test "picking a leg of a later section shows that leg" {
  tab = open_walk()
  tab.click(css(".choice", showing: "(5\u{a0}E,\u{a0}4\u{a0}N), crossing the Mill Road"))
  expect tab.attribute(css(".spotlight"), "d") == "M200 640L200 720"
}
