// Laying an offer on the table, reading its tracts and putting it away.
import test_tabs { css, open_tab, role }
import ../../atlas/atlas { Frontier }
import ../../atlas/settlements { flip, sealed, theirs }
import ../../rules/helpers { chessboard }
import ../../words/gazetteer
import ../helpers/links { compare, open_comparison, open_proposal }
import ../helpers/offer_tab { listed_tracts, no_offer, offer_summary }
import ../helpers/on_the_map { cells_in, start_over, stroke }

with test_tabs

test "Compare keeps my proposal, and lists the tracts from it to theirs" {
  tab = open_comparison()
  expect tab.is_visible("See it sealed") and tab.is_disabled("Undo")
  expect tab.address() == "/?sheet=merrow"
  expect listed_tracts(tab) == [
    "Land east of Bellac to Aldory 3 0 0",
    "Bellac to Aldory 6 1 166",
    "Land north of Vauclair to Aldory 8 0 0",
    "Land east of Lunel to Aldory 5 1 6",
    "Land south of Lunel to Brevia 19 1 6",
  ]
  expect offer_summary(tab) == "5 tracts, 41 km² in all"
}

test "the list is the same as a plain one that's made another way, on each sheet" {
  frontier = each(Frontier.merrow, Frontier.oxbow, Frontier.wager)
  mine = flip(frontier.sheet().old_owners, [(0, 0)])
  tab = open_proposal(mine, on: frontier)
  compare(tab, theirs, on: frontier)
  expected = gazetteer.tracts_on(frontier.sheet(), mine, theirs).map(it => {
    "{it.name} to {it.to} {it.cells.size} {it.farms} {it.residents.with_commas()}"
  })

  // Only the rows near those in view are drawn.
  var seen = Set<Text>()
  for _ in expected {
    for row in listed_tracts(tab) { seen.add(row) }
    tab.press_in(css(`[role="grid"]`), "down")
  }

  expect seen.keys() == expected
}

test "the list follows my painting, until it matches the offer" {
  tab = open_proposal(sealed)
  compare(tab, flip(sealed, [(12, 6), (13, 6)]))
  stroke(tab, [(12, 6)])
  expect listed_tracts(tab) == ["Land north of Vauclair to Aldory 1 0 0"]
  expect offer_summary(tab) == "1 tract, 1 km² in all"
  stroke(tab, [(13, 6)])
  expect offer_summary(tab) == "Your proposal matches the offer." and listed_tracts(tab) == []
}

test "the map marks the tracts while their tab is open, and picking one shows just its cells" {
  tab = open_comparison()
  expect cells_in(tab, ".of-aldory .offered").size == 22
  expect cells_in(tab, ".of-brevia .offered").size == 19

  // This one shares a side with the last.
  tab.click(css(".tract b", text: "Land east of Lunel"))
  expect cells_in(tab, ".spotlight") == [(9, 13), (10, 13), (9, 14), (10, 14), (11, 14)]
  tab.press("down")
  tab.press("enter")
  expect cells_in(tab, ".spotlight") == cells_in(tab, ".of-brevia .offered")
  tab.click(each(role(:tab, "Roads"), role(:button, "Put it away")))
  expect tab.count(css(".offered:not([d='']), .spotlight")) == 0
}

test "an offer stays on its own sheet through a reload, Start over and Undo, until it's put away" {
  set_time_limit(120s)
  tab = open_comparison()
  tab.reload()
  expect offer_summary(tab) == "5 tracts, 41 km² in all"
  tab.click("Oxbow Meadows")
  expect offer_summary(tab) == no_offer and tab.has_text(css(".paper"), "press Compare")
  tab.click("The Vale of Merrow")
  start_over(tab)
  expect offer_summary(tab) == "12 tracts, 231 km² in all"
  expect listed_tracts(tab)[2] == "Bellac to Aldory 12 2 172"
  tab.click("Undo")
  expect offer_summary(tab) == "5 tracts, 41 km² in all"
  tab.click("Put it away")
  tab.reload()
  expect offer_summary(tab) == no_offer and tab.is_visible("See it sealed")
}

test "another Compare replaces the offer, and neither that nor putting it away saves a proposal" {
  tab = open_proposal(sealed)
  proposals = tab.stored(:unsent, "proposals") else panic("the proposal was saved")
  for offered in [theirs, chessboard()] { compare(tab, offered) }
  expect offer_summary(tab) == "352 tracts, 352 km² in all"
  tab.click("Put it away")
  expect tab.stored(:unsent, "proposals") == proposals and tab.is_disabled("Undo")
}

test "Help opens at its top, and says how to get an offer and bargain over it" {
  tab = open_tab("/")
  tab.click("Help")
  expect tab.bounding_box(css("h2", text: "You are the boundary commission")).y > 0.0
  for words in [
    "press Compare",
    "A tract is all the cells",
    "Accept ticked",
    "Space ticks",
    "check mark",
  ] {
    expect tab.has_text(css("dialog"), words)
  }
}
