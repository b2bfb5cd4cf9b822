// Ticking a package of the offer's tracts, and accepting it.
import random
import test_tabs { BrowserTab, css, open_tab, role, wait }
import ../../atlas/merrow
import ../../atlas/settlements { flip, sealed, theirs }
import ../../rules/grid { all_cells }
import ../../rules/territory { Country }
import ../../words/gazetteer
import ../helpers/devices { phone, place_of }
import ../helpers/links { compare, link_to, open_comparison, open_proposal }
import ../helpers/offer_tab { listed_tracts, terms_under, tick_box, ticked_tracts }
import ../helpers/on_the_map { cells_in, painting, point, start_over, stroke }
import ../helpers/saves { save_of }

with test_tabs

const my_terms = "0, 0, 0, Even, Aldory +1, 912, 27"
const their_terms = "0, 0, 0, Aldory +3, Aldory +2 (unmet), 1,066 (unmet), 17"

fn terms_under_map(tab: BrowserTab) -> Text {
  (figures, aims) = (tab.texts(css(".term b")), tab.texts(css(".term .aim")))
  List
    .filled_by(7, at => figures[at] + if aims[at].starts_with("Met") { "" } else { " (unmet)" })
    .join(", ")
}

fn tick(tab: BrowserTab, name: Str) { tab.click(tick_box(name)) }

test "with nothing ticked, With ticked is the same as Mine, and there's nothing to accept" {
  tab = open_comparison()
  if each(false, true) {
    tab.click("Tick all")
    expect ticked_tracts(tab).size == 5 and terms_under(tab, "With ticked") == their_terms
    tab.click("Tick none")
  }

  expect terms_under(tab, "Mine") == my_terms and terms_under(tab, "With ticked") == my_terms
  expect terms_under(tab, "Theirs") == their_terms and tab.is_disabled("Accept ticked")
}

test "a tick changes With ticked alone, and survives a look at the other papers" {
  set_time_limit(120s)
  tab = open_comparison()
  tick(tab, "Land east of Lunel")
  tab.click(role(:tab, "Enclaves"))
  expect tab.is_visible("No enclaves are left.")
  tab.click(role(:tab, "Offer"))
  expect ticked_tracts(tab) == ["Land east of Lunel"]
  expect terms_under(tab, "With ticked")
    == "1 (unmet), 0, 0, Aldory +5 (unmet), Aldory +2 (unmet), 906, 25"
  expect terms_under(tab, "Mine") == my_terms and terms_under(tab, "Theirs") == their_terms
  expect terms_under_map(tab) == my_terms and painting(tab) == sealed and tab.is_disabled("Undo")
  tab.click("Copy a link")
  expect (tab.copied() else "").ends_with(link_to(sealed))
}

// How many cells the map gives to Aldory and to Brevia, with dots or with check marks.
fn count_marked(tab: BrowserTab, kind: Str) -> List<Int> {
  ["aldory", "brevia"].map(country => cells_in(tab, "#map .of-{country} .{kind}").size)
}

test "the map marks the ticked tracts while their tab is open, and the treaty's map never does" {
  set_time_limit(120s)
  tab = open_comparison()
  outlines = tab.attribute(css(".of-aldory .tract-outline"), "d")
  for name in ["Land east of Lunel", "Land south of Lunel"] { tick(tab, name) }
  expect cells_in(tab, ".of-aldory .ticked") == [(9, 13), (10, 13), (9, 14), (10, 14), (11, 14)]
  expect count_marked(tab, "ticked") == [5, 19] and count_marked(tab, "offered") == [17, 0]
  expect tab.attribute(css(".of-aldory .tract-outline"), "d") == outlines
  expect terms_under_map(tab) == my_terms and painting(tab) == sealed

  tab.click("Treaty")
  expect tab.count(css("dialog .ceded")) == 2 and tab.count(css("dialog .ticked")) == 0
  tab.click("Close")
  tab.click(role(:tab, "Enclaves"))
  expect tab.count(css(".ticked")) == 0
  tab.click(role(:tab, "Offer"))
  expect count_marked(tab, "ticked") == [5, 19]
  tab.click("Tick none")
  expect count_marked(tab, "ticked") == [0, 0] and count_marked(tab, "offered") == [22, 19]
}

fn read_treaty(tab: BrowserTab) -> (List<Text>, Text?) {
  tab.click("Treaty")
  tab.click("Download")
  expect tab.count(css(".seal")) == 2 and tab.count(css(".clause", showing: "passes to")) == 12
  (tab.texts(css(".clause")), tab.downloads().last()?.text())
}

test "the treaty is the same with or without an offer and its ticks" {
  set_time_limit(120s)
  tab = open_proposal(sealed)
  alone = read_treaty(tab)
  compare(tab, theirs)
  tab.click("Tick all")
  expect read_treaty(tab) == alone
}

test "a package is accepted in one step that Undo takes back, even if it breaks a term" {
  set_time_limit(120s)
  tab = open_comparison()
  tab.click("Tick all")
  tick(tab, "Bellac")
  bargain = "0, 0, 0, Brevia +3, Aldory +1, 900, 17"
  expect terms_under(tab, "With ticked") == bargain
  tab.press_in("Accept ticked", "enter")
  expect terms_under_map(tab) == bargain and tab.is_visible("See it sealed")
  expect listed_tracts(tab) == ["Bellac to Aldory 6 1 166"]

  tab.press("ctrl+z")
  expect painting(tab) == sealed and tab.is_disabled("Undo")
  expect listed_tracts(tab).size == 5 and ticked_tracts(tab) == []

  tab.click("Tick all")
  tab.click("Accept ticked")
  expect painting(tab) == theirs and tab.is_visible("Your proposal matches the offer.")
  tab.click("Treaty")
  expect tab.texts(css("dialog h2")) == ["Draft treaty of the Vale of Merrow"]
}

test "any package changes just the cells that the map marks, and gives the terms that With ticked showed" {
  set_time_limit(120s)
  var rng = random.new(each(1, 2)), mine = flip(merrow.map.old_owners, [(0, 0)])
  tab = open_proposal(mine)
  compare(tab, theirs)
  for _ in 0..2 {
    before = copy mine
    tab.press_in(css(`[role="grid"]`), "ctrl+home")
    for tract in gazetteer.tracts_on(merrow.map, mine, theirs) {
      if rng.below(2) == 0 {
        tab.press("space")
        for cell in tract.cells { mine[cell] = theirs[cell] }
      }

      tab.press("down")
    }

    for country in Country.all {
      marked = cells_in(tab, ".of-{country.name} .ticked").map(((column, row)) => row * 32 + column)
      expect marked.sorted()
        == all_cells().filter(cell => before[cell] != country and mine[cell] == country)
    }

    promised = terms_under(tab, "With ticked")
    tab.click("Accept ticked")
    expect painting(tab) == mine and terms_under_map(tab) == promised
  }
}

test "painting through a ticked tract splits it, and clears the tick" {
  tab = open_comparison()
  tick(tab, "Land north of Vauclair")
  stroke(tab, [(15, 6)])
  expect ticked_tracts(tab) == [] and tab.texts(css(".summary")) == ["6 tracts, 40 km² in all"]
  expect listed_tracts(tab)[2..4]
    == ["Land north of Vauclair to Aldory 3 0 0", "Land south of Highmoor to Aldory 4 0 0"]
}

test "accepting in the middle of a stroke keeps the stroke, as a step of its own" {
  tab = open_comparison()
  point(tab, 20, 20)
  tab.pointer_down()
  for button in ["Tick all", "Accept ticked"] { tab.press_in(button, "enter") }
  tab.pointer_up()
  expect painting(tab) == theirs
  tab.click("Undo")
  expect painting(tab) == flip(sealed, [(20, 20)])
}

type Change =
  | paint_and_undo
  | start_over
  | turn_sheet
  | reload
  | paint_elsewhere
  | compare_elsewhere

// Oxbow gets the same two paintings, so that it's only the sheet that changes.
test "any change of proposal, offer or sheet clears the ticks, even while another paper is open" {
  set_time_limit(120s)
  tab = open_tab("/")
  for (key, owners) in [("proposals", sealed), ("offers", theirs)] {
    tab.store(:unsent, key, save_of(owners, [:merrow, :oxbow]))
  }

  tab.click(role(:tab, "Offer"))
  tab.click("Tick all")
  tab.click(role(:tab, "Roads"))
  match Change.all[each(0..Change.all.size)] {
    :paint_and_undo => {
      stroke(tab, [(20, 20)])
      tab.click("Undo")
    }
    :start_over => start_over(tab)
    :turn_sheet => tab.click("Oxbow Meadows")
    :reload => tab.reload()
    :paint_elsewhere => stroke(open_tab("/"), [(20, 20)])
    :compare_elsewhere => compare(open_tab("/"), flip(theirs, [(20, 20)]))
  }

  tab.click(role(:tab, "Offer"))
  expect ticked_tracts(tab) == [] and tab.is_disabled("Accept ticked")
  expect terms_under(tab, "With ticked") == terms_under_map(tab)
}

test "ticks survive a pick, a stroke that changes nothing, and another tab's work on another sheet" {
  set_time_limit(120s)
  tab = open_comparison()
  tick(tab, "Bellac")
  tab.click(css(".tract b", text: "Land east of Lunel"))
  stroke(tab, [(0, 0)])
  other = open_proposal(sealed, on: :oxbow)
  compare(other, theirs, on: :oxbow)
  expect ticked_tracts(tab) == ["Bellac"]
}

// The first of these cells is Aldory's already, and the second is Brevia's.
test "a pinch clears the ticks just if its first finger changed a cell" {
  set_time_limit(120s)
  (column, row, ticks) = each((2, 3, 5), (20, 13, 0))
  tab = open_comparison(device: phone)
  tab.click("Tick all")
  wait(1s)
  (x, y) = place_of(tab, column, row)
  phone.hold_at(tab, x, y)
  tab.finger_down(css("#map"), 1000.0, 400.0, finger: 2)
  for finger in [1, 2] { tab.finger_up(finger: finger) }
  expect ticked_tracts(tab).size == ticks and painting(tab) == sealed
}
