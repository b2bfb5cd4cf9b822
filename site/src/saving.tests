import test_tabs { BrowserTab, TabStorageArea, css, open_blank_tab, open_tab, role }
import ./atlas/settlements { flip }
import ./rules/helpers { sketch }
import ./tests/helpers/map { ceded_by, point, start_over, stroke }
import ./tests/helpers/saves { save_of }

with test_tabs

test "each sheet keeps its own proposal and history, and a reload keeps the proposals" {
  tab = open_tab("/")
  stroke(tab, [(20, 0)])
  tab.click("Oxbow Meadows")
  expect ceded_by(tab, "brevia") == [] and tab.is_disabled("Undo")
  stroke(tab, [(0, 21)])
  tab.back()
  expect ceded_by(tab, "brevia") == [(20, 0)]
  tab.click("Undo")
  tab.reload()
  expect ceded_by(tab, "brevia") == []
  tab.click("Oxbow Meadows")
  expect tab.texts(css("h2")) == ["Oxbow Meadows"] and ceded_by(tab, "brevia") == [(0, 21)]
}

test "going back in the middle of a stroke doesn't carry it to the other sheet" {
  tab = open_tab("/")
  tab.click("Oxbow Meadows")
  point(tab, 0, 21)
  tab.pointer_down()
  tab.back()
  tab.pointer_up()
  expect ceded_by(tab, "brevia") == [] and ceded_by(tab, "aldory") == []
}

test "neither a stroke nor Undo erases what another tab has painted meanwhile" {
  (first, second) = (open_tab("/"), open_tab("/"))
  stroke(first, [(20, 0)])
  point(first, 24, 0)
  first.pointer_down()
  stroke(second, [(22, 0)])
  first.pointer_up()
  expect ceded_by(first, "brevia") == [(20, 0), (22, 0)] and first.is_disabled("Undo")
}

test "Undo doesn't erase another tab's work on a sheet that wasn't in view" {
  (first, second) = (open_tab("/"), open_tab("/"))
  stroke(first, [(20, 0)])
  first.click("Oxbow Meadows")
  stroke(second, [(22, 0)])
  first.click("The Vale of Merrow")
  expect ceded_by(first, "brevia") == [(20, 0), (22, 0)] and first.is_disabled("Undo")
}

test "painting still works with a damaged save, an unknown sheet or a full disk" {
  tab = open_tab("/?sheet=atlantis")
  tab.store(
    each(TabStorageArea.local, TabStorageArea.unsent),
    "proposals",
    each(`{"drawings":{"merrow":"##"}}`, "not JSON"),
  )
  stroke(tab, [(20, 0)])
  tab.set_storage_full(true)
  stroke(tab, [(22, 0)])
  stroke(tab, [(24, 0)])
  expect ceded_by(tab, "brevia") == [(20, 0), (22, 0), (24, 0)]
  expect tab.has_text(role(:alert), "Your changes couldn't be saved on this device.")
}

test "Start over can still be undone after another tab has painted a different sheet" {
  (first, second) = (open_tab("/"), open_tab("/?sheet=oxbow"))
  stroke(first, [(20, 0)])
  start_over(first)
  stroke(second, [(0, 21)])
  expect first.is_enabled("Undo")
  first.click("Undo")
  expect ceded_by(first, "brevia") == [(20, 0)]
}

// A browser that's killed can lose its last minute of saves in the area :local.
fn crash(tab: BrowserTab) {
  for key in tab.stored_keys(:local) { tab.store(:local, key, none, is_heard: false) }
  tab.reload()
}

test "a stroke outlasts a crash of the browser" {
  tab = open_tab("/")
  stroke(tab, [(20, 0)])
  crash(tab)
  expect ceded_by(tab, "brevia") == [(20, 0)]
}

test "proposals that an earlier version saved are kept, and don't come back after Start over" {
  tab = open_blank_tab()
  tab.store(:local, "proposals", save_of(flip(sketch([]), [(31, 21)]), [:merrow, :oxbow]))
  tab.visit("/")
  expect ceded_by(tab, "brevia") == [(31, 21)]
  start_over(tab)
  tab.reload()
  expect ceded_by(tab, "brevia") == []
  tab.click("Oxbow Meadows")
  expect ceded_by(tab, "brevia") == [(31, 21)]
}
