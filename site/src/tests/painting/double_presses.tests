// A double click or double tap does what one press does, and no more.
import random
import test_tabs { BrowserTab, css, open_tab, role, wait }
import ../../atlas/merrow
import ../../atlas/settlements { sealed, theirs }
import ../../rules/brush
import ../../rules/helpers { at }
import ../../rules/pieces { Pieces }
import ../../rules/territory { Territory }
import ../helpers/devices { Device, laptop, middle_of, place_of, scroll_to_end, small_phone }
import ../helpers/links { link_to, open_comparison, open_proposal }
import ../helpers/offer_tab { listed_tracts, ticked_tracts }
import ../helpers/on_the_map { ceded_by, cells_in, changes_from, point, sorel, stroke }

with test_tabs

test "a double click with Hand over gives away just the enclave, in one step" {
  tab = open_tab("/")
  tab.click("Hand over")
  point(tab, 29, 18)
  tab.double_click(css("#map"))
  expect tab.texts(css(".term"))[3] == "Land, km² Brevia +1 Met: within 3"
  expect tab.texts(css(".term"))[0] == "Enclaves 8 Aim: none"
  tab.click("Undo")
  expect ceded_by(tab, "aldory") == [] and tab.is_disabled("Undo")
}

fn press(tab: BrowserTab, cell: (Int, Int), by_finger: Bool) {
  if not by_finger { return stroke(tab, [cell]) }
  tab.finger_down(css("#map"), F64(cell.0 * 40 + 20), F64(cell.1 * 40 + 20))
  tab.finger_up()
}

type Between = pause | other_cell | undo

test "each run of quick clicks or taps on one cell hands over one piece" {
  set_time_limit(180s)
  (by_finger, seed) = each((false, 1), (true, 2))
  tab = open_tab("/")
  tab.click("Hand over")
  var rng = random.new(seed), cell = (29, 18)
  var steps: List<Territory> = [merrow.map.old_owners]
  for _ in 0..15 {
    for _ in 0..=rng.below(3) {
      press(tab, cell, by_finger)
      wait(Duration.from_ms(rng.below(300)))
    }

    next = brush.hand_over(Pieces(steps[steps.size - 1]), at(cell.0, cell.1))
    expect cells_in(tab, ".of-aldory .land").size == next.count(it => it == :aldory)
    steps.push(next)
    match Between.all[rng.below(3)] {
      :pause => wait(600ms)
      :other_cell => cell.0 = if cell.0 == 29 { 30 } else { 29 }
      :undo => {
        tab.press("ctrl+z")
        _ = steps.pop()
      }
    }
  }
}

test "at the end of a tablet's page, a double press on Sorel hands over just Sorel" {
  device = Device { width: 800, height: 1280, has_touch: each(true, false) }
  tab = device.open("/")
  tab.click("Hand over")
  scroll_to_end(tab)
  place = place_of(tab, 5, 3)
  device.press_quickly(tab, [place, place])
  expect changes_from(tab, merrow.map.old_owners) == sorel
  tab.click("Undo")
  expect changes_from(tab, merrow.map.old_owners) == [] and tab.is_disabled("Undo")
}

test "at the end of a tablet's page, a double tap on a tab opens it and paints nothing" {
  device = Device { width: 820, height: 1180, has_touch: true }
  tab = open_comparison(device: device)
  tab.click("Brevia")
  scroll_to_end(tab)
  device.double_press(tab, role(:tab, "Enclaves"))
  expect tab.is_visible("No enclaves are left.") and changes_from(tab, sealed) == []
}

test "a double click with the brush paints, and doesn't zoom" {
  tab = open_tab("/")
  whole = tab.bounding_box(css("#map"))
  point(tab, 20, 0)
  tab.double_click(css("#map"))
  wait(1s)
  expect tab.bounding_box(css("#map")) == whole and ceded_by(tab, "brevia") == [(20, 0)]
}

test "no control changes a saved proposal at one click, or at a double click" {
  set_time_limit(180s)
  is_double = each(false, true)
  tab = open_proposal(sealed)
  tab.reload()
  saved = tab.stored(:unsent, "proposals") else panic("the offer was saved")
  controls = tab.bounding_boxes(css("a, button, input"))
  expect controls.has(tab.bounding_box("Start over"))
  for box in controls {
    tab.visit("/")
    tab.point_at(css(".desk"), box.x + box.width / 2.0, box.y + box.height / 2.0)
    if is_double {
      tab.double_click(css(".desk"))
    } else {
      tab.pointer_down()
      tab.pointer_up()
    }

    expect (box, tab.stored(:unsent, "proposals") == saved) == (box, true)
  }
}

test "a double press on an answer to a link doesn't paint, and a press a second later does" {
  set_time_limit(120s)
  device = each(laptop, small_phone)
  (answer, kept) = each(("Compare", sealed), ("Keep mine", sealed), ("Open it", theirs))
  tab = device.open(link_to(sealed))
  tab.visit(link_to(theirs))
  device.double_press(tab, answer)
  expect changes_from(tab, kept) == [] and tab.count(css("dialog")) == 0
  if answer == "Compare" {
    expect tab.is_visible("Both governments agree!")
    expect listed_tracts(tab).size == 5 and ticked_tracts(tab) == []
  }

  (x, y) = place_of(tab, 27, 14)
  device.press_at(tab, x, y)
  expect changes_from(tab, kept) == [(27, 14)]
}

test "a double press on an answer to Start over hands nothing over" {
  set_time_limit(120s)
  device = each(laptop, small_phone)
  tab = device.open(link_to(sealed))
  for button in ["Hand over", "Start over"] { device.press(tab, button) }
  device.double_press(tab, "Keep it")
  expect changes_from(tab, sealed) == []

  device.press(tab, "Start over")
  device.double_press(tab, "Clear it")
  expect changes_from(tab, merrow.map.old_owners) == []
  device.press(tab, "Undo")
  expect changes_from(tab, sealed) == []
}

type Dialog = link | start_over | help | treaty

// Opens a dialog over the sealed proposal. Hand over changes any cell that's pressed, but a link
// loads the page afresh, with Aldory in hand.
fn open(tab: BrowserTab, dialog: Dialog) {
  for key in ["proposals", "offers"] { tab.store(:unsent, key, none) }
  tab.visit(link_to(sealed))
  if dialog == :link { tab.visit(link_to(theirs)) } else { tab.press("h") }
  match dialog {
    :link => {}
    :start_over => tab.click("Start over")
    :help => tab.click("Help")
    :treaty => tab.click("Treaty")
  }

  if dialog == :help { tab.focus("Close") }
  wait(2s)
}

data Outcome { changes: List<(Int, Int)>, downloads: Int, screen: Text }

fn outcome(device: Device, tab: BrowserTab, points: [(F64, F64)]) -> Outcome {
  earlier = tab.downloads().size
  device.press_quickly(tab, points)
  downloads = tab.downloads().size - earlier
  if tab.count(css("dialog")) > 0 { tab.press("escape") }

  // The caption describes the cell under the pointer, so this leaves the pointer on none.
  tab.point_at(css("#map"), 640.0, 895.0)
  Outcome { changes: changes_from(tab, sealed), downloads, screen: tab.screen() }
}

test "on each button of each dialog, quick presses that slip a little do just what one press does" {
  set_time_limit(180s)
  (device, dialog) = (each(laptop, small_phone), Dialog.all[each(0..Dialog.all.size)])
  tab = device.open("/")
  var rng = random.new(Int(dialog))
  open(tab, dialog)
  var places = tab.bounding_boxes(css("dialog button")).map(middle_of)

  // A press beside these closes them too. This one is over the map.
  if device == laptop and dialog is :help | :treaty { places.push((150.0, 400.0)) }
  for (x, y) in places {
    var points: List<(F64, F64)> = [(x, y)]
    for _ in 0..=rng.below(2) {
      points.push((x + F64(rng.below(17) - 8), y + F64(rng.below(17) - 8)))
    }

    open(tab, dialog)
    once = outcome(device, tab, points[..1])
    open(tab, dialog)
    expect outcome(device, tab, points) == once
  }
}

test "after Keep mine, a quick click 30 pixels away is ignored, and one 60 pixels away paints" {
  tab = laptop.open(link_to(sealed))
  tab.visit(link_to(theirs))
  pixels = each(30.0, 60.0)
  (x, y) = middle_of(tab.bounding_box("Keep mine"))
  laptop.press_quickly(tab, [(x, y), (x + pixels, y)])
  expect tab.count(css("dialog")) == 0
  expect changes_from(tab, sealed) == if pixels == 30.0 { [] } else { [(26, 14)] }
}
