// Start over asks first, and can be undone.
import test_tabs { css }
import ../../atlas/settlements { sealed }
import ../helpers/links { open_proposal }
import ../helpers/on_the_map { ceded_by, start_over, stroke }

with test_tabs

test "a press of Start over and a reload don't lose the proposal" {
  tab = open_proposal(sealed)
  tab.click("Start over")
  tab.reload()
  expect tab.is_visible("See it sealed")
}

test "declining changes nothing, and nor does Escape or a second Enter" {
  tab = open_proposal(sealed)
  tab.press_in("Start over", "enter")
  expect tab.is_visible("Start over from the old border?")
  answer = each("Keep it", "escape", "enter")
  if answer == "Keep it" { tab.click(answer) } else { tab.press(answer) }
  expect tab.count(css("dialog")) == 0
  tab.reload()
  expect tab.is_visible("See it sealed")
}

test "accepting brings the old border back, in one step that Undo takes back" {
  tab = open_proposal(sealed)
  tab.reload()
  start_over(tab)
  expect ceded_by(tab, "aldory") == [] and ceded_by(tab, "brevia") == []
  tab.press("ctrl+z")
  expect tab.is_visible("See it sealed") and tab.is_disabled("Undo")
}

test "the question isn't carried to another sheet" {
  tab = open_proposal(sealed)
  tab.click("Oxbow Meadows")
  stroke(tab, [(0, 21)])
  tab.click("Start over")
  tab.back()
  expect tab.count(css("dialog")) == 0 and tab.is_visible("See it sealed")
}
