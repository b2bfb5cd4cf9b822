// A pinch leaves the proposal, Undo and Redo as they were, whichever tool is in hand.
import random
import test_tabs { BrowserTab, css, open_tab, wait }
import ../../atlas/merrow
import ../../atlas/settlements { sealed }
import ../helpers/devices { phone, place_of }
import ../helpers/links { link_to }
import ../helpers/on_the_map { ceded_by, changes_from, sorel, start_over }

with test_tabs

test "a second finger drops the first one's stroke, and neither paints until both have lifted" {
  tab = open_tab("/")
  tab.finger_down(css("#map"), 700.0, 20.0)
  expect ceded_by(tab, "brevia") == [(17, 0)]
  tab.finger_down(css("#map"), 900.0, 20.0, finger: 2)
  expect ceded_by(tab, "brevia") == []
  tab.finger_move(css("#map"), 1000.0, 20.0, finger: 2)
  tab.finger_up(finger: 2)
  tab.finger_move(css("#map"), 740.0, 20.0)
  expect ceded_by(tab, "brevia") == []
}

// Puts a finger on 20 E, 8 N and another 40 pixels from it, spreads them, and lifts them in turn.
fn pinch(tab: BrowserTab, first_up: Int) {
  (x, y) = place_of(tab, 20, 13)
  tab.finger_down(css("html"), x, y)
  tab.finger_down(css("html"), x + 40.0, y, finger: 2)
  tab.finger_move(css("html"), x - 30.0, y)
  tab.finger_move(css("html"), x + 70.0, y, finger: 2)
  for finger in [first_up, 3 - first_up] { tab.finger_up(finger: finger) }
}

test "a pinch paints and saves nothing, and a tap afterward hands over as usual" {
  set_time_limit(120s)
  tab = phone.open("/")
  tab.click(each("Hand over", "Aldory"))
  pinch(tab, each(1, 2))
  expect changes_from(tab, merrow.map.old_owners) == [] and tab.is_disabled("Undo")
  if each(false, true) { tab.reload() }
  expect changes_from(tab, merrow.map.old_owners) == [] and tab.is_disabled("Undo")

  tab.click("Hand over")
  (x, y) = place_of(tab, 5, 3)
  phone.press_at(tab, x, y)
  expect changes_from(tab, merrow.map.old_owners) == sorel and tab.is_enabled("Undo")
}

test "with Move, a pinch zooms" {
  tab = phone.open("/")
  tab.click("Move")
  whole = tab.bounding_box(css("#map"))
  pinch(tab, 1)
  wait(1s)
  expect tab.bounding_box(css("#map")).width > 2.0 * whole.width
  expect changes_from(tab, merrow.map.old_owners) == []
}

// Most of these are on the map, and the rest are on the caption under it. A finger there may scroll
// the page, so they're measured from the page's top.
fn anywhere(tab: BrowserTab, edit rng: random.Rng) -> (F64, F64) {
  (x, y) = place_of(tab, rng.below(24), if rng.below(4) == 0 { 24 } else { rng.below(22) })
  (x, y - tab.bounding_box(css("html")).y)
}

// Up to three fingers come, move and go at random, until the last has lifted. Two are down at once
// before any lifts.
fn touch_with_several(tab: BrowserTab, edit rng: random.Rng) {
  var down = List<Int>(), arrivals = 0
  while arrivals == 0 or not down.is_empty() {
    (x, y) = anywhere(tab, edit rng)
    step = if down.is_empty() { 0 } else { rng.below(3) }
    if step == 0 and down.size < 3 and arrivals < 4 {
      arrivals += 1
      down.push(arrivals)
      tab.finger_down(css("html"), x, y, finger: arrivals)
    } else if step == 1 {
      tab.finger_move(css("html"), x, y, finger: down[rng.below(down.size)])
    } else if arrivals > 1 {
      tab.finger_up(finger: down.remove(rng.below(down.size)))
    }
  }
}

test "whatever several fingers do, with any tool, the proposal and its history stay as they were" {
  set_time_limit(180s)
  (tool, seed) = each(("Aldory", 1), ("Brevia", 2), ("Hand over", 3), ("Restore", 4))
  tab = phone.open(link_to(sealed))
  start_over(tab)
  tab.click("Undo")
  saved = tab.stored(:unsent, "proposals")
  tab.click(tool)
  var rng = random.new(seed)
  for _ in 0..5 {
    touch_with_several(tab, edit rng)
    expect changes_from(tab, sealed) == [] and tab.stored(:unsent, "proposals") == saved
  }

  old_border = merrow.map.old_owners
  for (button, expected) in [("Redo", old_border), ("Undo", sealed), ("Undo", old_border)] {
    tab.click(button)
    expect changes_from(tab, expected) == []
  }

  expect tab.is_disabled("Undo")
}
