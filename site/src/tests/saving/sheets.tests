// Each sheet has its own work, and nothing that's done on one is carried over to the next.
import test_tabs { BrowserTab, css, open_tab, role }
import ../../rules/helpers { sketch }
import ../helpers/on_the_map { ceded_by, point, stroke }
import ../helpers/saves { save_of }

with test_tabs

test "each sheet keeps its own proposal and history, and a reload keeps the proposals" {
  tab = open_tab("/")
  stroke(tab, [(20, 0)])
  tab.click("Oxbow Meadows")
  expect ceded_by(tab, "brevia") == [] and tab.is_disabled("Undo")
  stroke(tab, [(0, 21)])
  tab.back()
  expect ceded_by(tab, "brevia") == [(20, 0)]
  tab.click("Undo")
  tab.reload()
  expect ceded_by(tab, "brevia") == []
  tab.click("Oxbow Meadows")
  expect tab.texts(css("h2")) == ["Oxbow Meadows"] and ceded_by(tab, "brevia") == [(0, 21)]
}

test "going back in the middle of a stroke doesn't carry it to the other sheet" {
  tab = open_tab("/")
  tab.click("Oxbow Meadows")
  point(tab, 0, 21)
  tab.pointer_down()
  tab.back()
  tab.pointer_up()
  expect ceded_by(tab, "brevia") == [] and ceded_by(tab, "aldory") == []
}

test "closing a branch on one sheet hides no enclave on another" {
  tab = open_tab("/")
  tab.click(role(:tab, "Enclaves"))
  tab.press_in(css(`[role="tree"]`), "home")
  tab.press("left")
  expect tab.count(css(".piece")) == 7
  tab.click("Oxbow Meadows")
  expect tab.texts(css(".piece b")).has("Lisle")
}

test "the keys still paint after going back in the middle of a stroke" {
  tab = open_tab("/")
  tab.click("Oxbow Meadows")
  point(tab, 0, 21)
  tab.pointer_down()
  tab.back()
  point(tab, 36, 10)
  tab.pointer_up()
  point(tab, 20, 0)
  tab.press_in(css("#map"), "space")
  expect ceded_by(tab, "brevia") == [(20, 0)]
}

table Activity | paper: Str {
  close_branch | "Enclaves"
  pick_enclave | "Enclaves"
  pick_road    | "Roads"
  pick_leg     | "Walk"
  tour         | "Walk"
  hold_brush   | "Exchange"
}

fn begin(activity: Activity, tab: BrowserTab) {
  match activity {
    :close_branch => for key in ["home", "left"] { tab.press_in(css(`[role="tree"]`), key) }
    :pick_enclave => tab.click(css(".piece b", text: "Land west of Coudray"))
    :pick_road => tab.click(css(".choice", showing: "Ferry Road"))
    :pick_leg => tab.click(css("#leg-1 button"))
    :tour => tab.click("Walk it")
    :hold_brush => {
      point(tab, 5, 5)
      tab.pointer_down()
    }
  }
}

// The two sheets have the same painting, so that it's only the sheet that changes.
test "whatever was under way on the last sheet, the next is as it would be in a new tab" {
  set_time_limit(120s)
  activity = Activity.all[each(0..Activity.all.size)]
  tab = open_tab("/")
  tab.store(:unsent, "proposals", save_of(sketch(["", ".#"]), [:merrow, :oxbow]))
  tab.click("Oxbow Meadows")
  tab.click(role(:tab, activity.paper))
  begin(activity, tab)
  tab.back()
  if activity == :hold_brush {
    point(tab, 36, 10)
    tab.pointer_up()
  }

  fresh = open_tab("/")
  fresh.click(role(:tab, activity.paper))
  for either in [tab, fresh] { point(either, 20, 0) }
  expect tab.screen() == fresh.screen() and tab.count(css(".spotlight")) == 0
  tab.press_in(css("#map"), "space")
  expect ceded_by(tab, "brevia") == [(20, 0)]
}
