// A crash costs no work, and a good link is still opened or asked about after one.
import test_tabs { BrowserTab, css, open_tab, wait }
import ../../atlas/merrow
import ../../atlas/settlements { cut_off, sealed, theirs }
import ../helpers/links { compare, link_to, open_comparison, open_proposal }
import ../helpers/offer_tab { offer_summary }
import ../helpers/on_the_map { ceded_by, changes_from, painting, point, start_over, stroke }
import ../helpers/saves { save_of }

with test_tabs

// A browser that's killed can lose its last minute of saves in the area :local.
fn crash(tab: BrowserTab) {
  for key in tab.stored_keys(:local) { tab.store(:local, key, none, is_heard: false) }
  tab.reload()
}

test "a stroke outlasts a crash of the browser" {
  tab = open_tab("/")
  stroke(tab, [(20, 0)])
  crash(tab)
  expect ceded_by(tab, "brevia") == [(20, 0)]
}

test "putting one sheet's offer away leaves another's, which outlasts a crash" {
  tab = open_comparison()
  tab.visit(link_to(sealed, on: :oxbow))
  compare(tab, theirs, on: :oxbow)
  tab.click("Put it away")
  crash(tab)
  tab.visit("/")
  expect offer_summary(tab) == "5 tracts, 41 km² in all"
}

// A browser that's killed starts again with older saves, which are `on_disk`. The latest come back
// a moment after the page opens, in place of anything that it has saved meanwhile.
fn crash_and_visit(tab: BrowserTab, on_disk: Text?, address: Str) {
  wait(2s)
  latest = tab.stored(:unsent, "proposals")
  tab.store(:unsent, "proposals", on_disk, is_heard: false)
  tab.visit(address)
  wait(200ms)
  tab.store(:unsent, "proposals", latest)
}

test "a link asks before it replaces work that's recovered from a crash" {
  tab = open_tab("/")
  mine: List<(Int, Int)> = [(22, 0), (25, 0), (20, 1)]
  for cell in mine { stroke(tab, [cell]) }
  crash_and_visit(tab, none, link_to(theirs))
  expect tab.texts(css("dialog button")) == ["Keep mine", "Compare", "Open it"]
  tab.click("Compare")
  expect changes_from(tab, merrow.map.old_owners) == mine
  tab.click("Tick all")
  tab.click("Accept ticked")
  expect changes_from(tab, theirs) == []
}

test "if that work is on another sheet, the link opens, and the work is kept" {
  tab = open_tab("/?sheet=oxbow")
  stroke(tab, [(30, 20)])
  crash_and_visit(tab, none, link_to(theirs))
  expect changes_from(tab, theirs) == [] and tab.address() == "/?sheet=merrow"
  tab.reload()
  expect changes_from(tab, theirs) == []
  tab.click("Oxbow Meadows")
  expect ceded_by(tab, "brevia") == [(30, 20)]
}

type Work = nothing | on_merrow | on_oxbow | cleared | opened_theirs

// `column` is where to paint, so that each session's work is its own.
fn do_work(tab: BrowserTab, work: Work, column: Int) {
  tab.visit(if work == :on_oxbow { "/?sheet=oxbow" } else { "/" })
  if work != :nothing { stroke(tab, [(column, 20)]) }
  if work == :cleared { start_over(tab) }
  if work == :opened_theirs {
    tab.visit(link_to(theirs))
    tab.click("Open it")
  }
}

test "whatever a crash took and left, a link is opened or asked about, and no work is lost" {
  set_time_limit(180s)
  (earlier, latest) = (Work.all[each(0..Work.all.size)], Work.all[each(1..Work.all.size)])
  tab = open_tab("/")
  do_work(tab, earlier, 28)
  on_disk = tab.stored(:unsent, "proposals")
  do_work(tab, latest, 30)
  tab.visit("/?sheet=oxbow")
  on_oxbow = painting(tab)
  tab.click("The Vale of Merrow")
  mine = painting(tab)

  crash_and_visit(tab, on_disk, link_to(theirs))
  if mine != merrow.map.old_owners and mine != theirs {
    expect changes_from(tab, mine) == [] and tab.is_visible("Open it")
  }

  // The page may also have asked about work that the crash had left, and that's since been cleared.
  if tab.is_visible("Open it") { tab.click("Open it") }
  tab.reload()
  expect changes_from(tab, theirs) == []
  tab.click("Oxbow Meadows")
  expect changes_from(tab, on_oxbow) == []
}

test "another tab's later work doesn't bring back a link that has been opened" {
  first = open_proposal(theirs)
  wait(each(0s, 1h))
  second = open_tab("/")
  if each(true, false) { start_over(second) } else { stroke(second, [(30, 20)]) }
  expect first.count(css("dialog")) == 0 and first.address() == "/?sheet=merrow"
  expect changes_from(first, painting(second)) == [] and painting(first) != theirs
}

test "a link asks even if the recovered work has no date, or the clock has since been put back" {
  tab = open_proposal(theirs)
  date = each(none, some("2099-01-01T00:00:00.000Z"))
  tab.store(:unsent, "proposals", save_of(sealed, [:merrow], saved_at: date))
  expect changes_from(tab, sealed) == [] and tab.is_visible("Open it")
}

test "erasing the site's data doesn't bring back a link that has been opened" {
  tab = open_proposal(theirs)
  tab.store(:unsent, "proposals", none)
  expect changes_from(tab, merrow.map.old_owners) == [] and tab.stored(:unsent, "proposals") is none
}

test "a link that's taken afresh goes back to its sheet, and stays in the address until it's answered" {
  tab = open_proposal(theirs)
  tab.click("Oxbow Meadows")
  tab.store(:unsent, "proposals", save_of(sealed, [:merrow]))
  expect tab.address() == link_to(theirs) and tab.is_visible("Open it")
  tab.click("Keep mine")
  expect tab.address() == "/?sheet=merrow" and painting(tab) == sealed
}

test "if Open it is the first to find the recovered work, the link opens, and leaves the address" {
  tab = open_proposal(sealed)
  tab.visit(link_to(theirs))
  tab.store(:unsent, "proposals", save_of(cut_off, [:merrow]), is_heard: false)
  tab.click("Open it")
  expect tab.address() == "/?sheet=merrow" and painting(tab) == theirs
}

test "a press that's held on another sheet isn't taken for work on the link's" {
  tab = open_proposal(theirs)
  tab.click("Oxbow Meadows")
  point(tab, 0, 21)
  tab.pointer_down()
  tab.store(:unsent, "proposals", save_of(sealed, [:wager]))
  expect tab.count(css("dialog")) == 0 and tab.address() == "/?sheet=merrow"
  expect painting(tab) == theirs
}
