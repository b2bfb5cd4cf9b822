// A double click or double tap on a dialog's button does what one click does, and no more.
import random
import test_tabs { BrowserTab, css, wait }
import ./atlas/merrow
import ./atlas/settlements { sealed, theirs }
import ./tests/helpers/devices { Device, laptop, middle_of, place_of, small_phone }
import ./tests/helpers/links { link_to }
import ./tests/helpers/map { changes_from }
import ./tests/helpers/offer_tab { listed_tracts, ticked_tracts }

with test_tabs

test "a double press on an answer to a link doesn't paint, and a press a second later does" {
  set_time_limit(120s)
  device = each(laptop, small_phone)
  (answer, kept) = each(("Compare", sealed), ("Keep mine", sealed), ("Open it", theirs))
  tab = device.open(link_to(sealed))
  tab.visit(link_to(theirs))
  device.double_press(tab, answer)
  expect changes_from(tab, kept) == [] and tab.count(css("dialog")) == 0
  if answer == "Compare" {
    expect tab.is_visible("Both governments agree!")
    expect listed_tracts(tab).size == 5 and ticked_tracts(tab) == []
  }

  (x, y) = place_of(tab, 27, 14)
  device.press_at(tab, x, y)
  expect changes_from(tab, kept) == [(27, 14)]
}

test "a double press on an answer to Start over hands nothing over" {
  set_time_limit(120s)
  device = each(laptop, small_phone)
  tab = device.open(link_to(sealed))
  for button in ["Hand over", "Start over"] { device.press(tab, button) }
  device.double_press(tab, "Keep it")
  expect changes_from(tab, sealed) == []

  device.press(tab, "Start over")
  device.double_press(tab, "Clear it")
  expect changes_from(tab, merrow.map.old_owners) == []
  device.press(tab, "Undo")
  expect changes_from(tab, sealed) == []
}

type Dialog = link | start_over | help | treaty

// Opens a dialog over the sealed proposal. Hand over changes any cell that's pressed, but a link
// loads the page afresh, with Aldory in hand.
fn open(tab: BrowserTab, dialog: Dialog) {
  for key in ["proposals", "offers"] { tab.store(:unsent, key, none) }
  tab.visit(link_to(sealed))
  if dialog == :link { tab.visit(link_to(theirs)) } else { tab.press("h") }
  match dialog {
    :link => {}
    :start_over => tab.click("Start over")
    :help => tab.click("Help")
    :treaty => tab.click("Treaty")
  }

  if dialog == :help { tab.focus("Close") }
  wait(2s)
}

data Outcome { changes: List<(Int, Int)>, downloads: Int, screen: Text }

fn outcome(device: Device, tab: BrowserTab, points: [(F64, F64)]) -> Outcome {
  earlier = tab.downloads().size
  device.press_quickly(tab, points)
  downloads = tab.downloads().size - earlier
  if tab.count(css("dialog")) > 0 { tab.press("escape") }

  // The caption describes the cell under the pointer, so this leaves the pointer on none.
  tab.point_at(css("#map"), 640.0, 895.0)
  Outcome { changes: changes_from(tab, sealed), downloads, screen: tab.screen() }
}

test "on each button of each dialog, quick presses that slip a little do just what one press does" {
  set_time_limit(180s)
  (device, dialog) = (each(laptop, small_phone), Dialog.all[each(0..Dialog.all.size)])
  tab = device.open("/")
  var rng = random.new(Int(dialog))
  open(tab, dialog)
  var places = tab.bounding_boxes(css("dialog button")).map(middle_of)

  // A press beside these closes them too. This one is over the map.
  if device == laptop and dialog is :help | :treaty { places.push((150.0, 400.0)) }
  for (x, y) in places {
    var points: List<(F64, F64)> = [(x, y)]
    for _ in 0..=rng.below(2) {
      points.push((x + F64(rng.below(17) - 8), y + F64(rng.below(17) - 8)))
    }

    open(tab, dialog)
    once = outcome(device, tab, points[..1])
    open(tab, dialog)
    expect outcome(device, tab, points) == once
  }
}
