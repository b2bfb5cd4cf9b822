// Copying a link to a proposal, and opening one.
import test_tabs { css, open_tab }
import ../../atlas/settlements { flip, sealed, theirs }
import ../../clipboard { Copier }
import ../../rules/helpers { chessboard }
import ../../rules/link_code
import ../helpers/links { link_to, link_with, open_comparison, open_proposal }
import ../helpers/offer_tab { offer_summary }
import ../helpers/on_the_map { ceded_by, painting, stroke }

with test_tabs

// Makes a proposal in another browser, and returns the address that it's shared by.
fn send_offer() -> Text {
  sender = open_tab("/?sheet=oxbow", browser: "sender")
  stroke(sender, [(0, 21)])
  sender.click("Copy a link")
  link = sender.copied() else panic("nothing was copied")
  "/?{link.cut('?').1 else ""}"
}

test "a link opens its proposal once, so a reload keeps the answer to it" {
  tab = open_tab(send_offer())
  expect ceded_by(tab, "brevia") == [(0, 21)]
  stroke(tab, [(2, 21)])
  tab.reload()
  expect ceded_by(tab, "brevia") == [(0, 21), (2, 21)] and tab.address() == "/?sheet=oxbow"
}

test "a link asks before it replaces someone's own work" {
  link = send_offer()
  tab = open_tab("/?sheet=oxbow")
  stroke(tab, [(5, 21)])
  tab.visit(link)
  tab.click("Keep mine")
  expect ceded_by(tab, "brevia") == [(5, 21)]
  tab.visit(link)
  tab.click("Open it")
  expect ceded_by(tab, "brevia") == [(0, 21)]
  tab.click("Undo")
  expect ceded_by(tab, "brevia") == [(5, 21)]
}

test "a link that was cut short changes nothing" {
  tab = open_tab(link_with("00ff", on: :oxbow))
  expect tab.is_visible("That link is damaged, so its proposal wasn't opened.")
  expect tab.is_disabled("Start over")
}

test "a link for a sheet that isn't known doesn't repaint another" {
  tab = open_tab(send_offer().replace("oxbow", "oxbo"))
  expect tab.is_disabled("Start over")
  expect tab.is_visible("That link is damaged, so its proposal wasn't opened.")
}

test "a link that has lost a character, or its end, saves nothing" {
  set_time_limit(120s)
  link = send_offer()
  tab = open_tab("/")
  code_start = link.size - 176
  for at in "/?".size..code_start + 2 {
    for damaged in ["{link[..at]}{link[at + 1..]}", "{link[..at]}"] {
      tab.visit(damaged)
      expect tab.stored(:unsent, "proposals") is none
    }
  }

  tab.visit(link)
  expect tab.stored(:unsent, "proposals") is not none
}

test "a link that's declined or cut short changes neither the proposal nor the offer" {
  set_time_limit(120s)
  (tab, link) = (open_comparison(), link_to(chessboard()))
  answer = each("cut short", "Keep mine", "escape", "enter")
  tab.visit(if answer == "cut short" { link[..link.size - 1] } else { link[..] })
  if answer == "Keep mine" { tab.click(answer) }
  if answer is "escape" | "enter" { tab.press(answer) }
  expect tab.count(css("dialog")) == 0 and tab.address() == "/?sheet=merrow"
  expect offer_summary(tab) == "5 tracts, 41 km² in all" and tab.is_visible("See it sealed")
}

test "Open it leaves the offer as it was" {
  tab = open_comparison()
  tab.visit(link_to(flip(theirs, [(0, 0)])))
  tab.click("Open it")
  expect offer_summary(tab) == "1 tract, 1 km² in all"
}

test "a link to the proposal that's there asks nothing, and one in capitals is as good as any" {
  tab = open_proposal(sealed)
  tab.visit(link_to(sealed))
  expect tab.count(css("dialog")) == 0 and tab.address() == "/?sheet=merrow"
  expect tab.is_disabled("Undo") and painting(tab) == sealed
  tab.visit(link_with(link_code.write(theirs).upper_ascii()))
  expect tab.is_visible("Open the proposal in this link?")
  tab.click("Open it")
  expect painting(tab) == theirs
}

test "Copy a link says that it has copied one" {
  tab = open_tab("/")
  tab.click("Copy a link")
  expect tab.is_visible("A link to this proposal has been copied.")
}

type RefusingClipboard {}

RefusingClipboard is Copier {
  fn copy_text(self, _text: Str) -> Copier.copy_text { :refused }
}

test "Copy a link says so if the browser refuses" with Copier = RefusingClipboard {} {
  tab = open_tab("/")
  tab.click("Copy a link")
  expect tab.is_visible("This browser wouldn't copy the link.") and tab.copied() is none
  expect not tab.is_visible("A link to this proposal has been copied.")
}
