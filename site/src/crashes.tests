// After a crash, a good link is still opened or asked about, and costs no work.
import test_tabs { BrowserTab, css, open_tab, wait }
import ./atlas/merrow
import ./atlas/settlements { theirs }
import ./hands { ceded_by, changes_from, link_to, stroke }

with test_tabs

// A browser that's killed starts again with older saves, which are `on_disk`. The latest come back
// a moment after the page opens, in place of anything that it has saved meanwhile.
fn crash_and_visit(tab: BrowserTab, on_disk: Text?, address: Str) {
  wait(2s)
  latest = tab.stored(:unsent, "proposals")
  tab.store(:unsent, "proposals", on_disk, is_heard: false)
  tab.visit(address)
  wait(200ms)
  tab.store(:unsent, "proposals", latest)
}

test "a link asks before it replaces work that's recovered from a crash" {
  tab = open_tab("/")
  mine: List<(Int, Int)> = [(22, 0), (25, 0), (20, 1)]
  for cell in mine { stroke(tab, [cell]) }
  crash_and_visit(tab, none, link_to(theirs))
  expect tab.texts(css("dialog button")) == ["Keep mine", "Compare", "Open it"]
  tab.click("Compare")
  expect changes_from(tab, merrow.map.old_owners) == mine
  tab.click("Tick all")
  tab.click("Accept ticked")
  expect changes_from(tab, theirs) == []
}

test "if that work is on another sheet, the link opens, and the work is kept" {
  tab = open_tab("/?sheet=oxbow")
  stroke(tab, [(30, 20)])
  crash_and_visit(tab, none, link_to(theirs))
  expect changes_from(tab, theirs) == [] and tab.address() == "/?sheet=merrow"
  tab.reload()
  expect changes_from(tab, theirs) == []
  tab.click("Oxbow Meadows")
  expect ceded_by(tab, "brevia") == [(30, 20)]
}
