// The page opens whatever has been saved, and works on if it can't save.
import test_tabs { TabStorageArea, open_blank_tab, open_tab, role }
import ../../atlas/settlements { flip, theirs }
import ../../rules/helpers { sketch }
import ../helpers/links { compare, open_comparison }
import ../helpers/offer_tab { no_offer, offer_summary }
import ../helpers/on_the_map { ceded_by, start_over, stroke }
import ../helpers/saves { save_of }

with test_tabs

test "painting still works with a damaged save, an unknown sheet or a full disk" {
  tab = open_tab("/?sheet=atlantis")
  tab.store(
    each(TabStorageArea.local, TabStorageArea.unsent),
    "proposals",
    each(`{"drawings":{"merrow":"##"}}`, "not JSON"),
  )
  stroke(tab, [(20, 0)])
  tab.set_storage_full(true)
  stroke(tab, [(22, 0)])
  stroke(tab, [(24, 0)])
  expect ceded_by(tab, "brevia") == [(20, 0), (22, 0), (24, 0)]
  expect tab.has_text(role(:alert), "Your changes couldn't be saved on this device.")
}

test "proposals that an earlier version saved are kept, and don't come back after Start over" {
  tab = open_blank_tab()
  tab.store(:local, "proposals", save_of(flip(sketch([]), [(31, 21)]), [:merrow, :oxbow]))
  tab.visit("/")
  expect ceded_by(tab, "brevia") == [(31, 21)]
  start_over(tab)
  tab.reload()
  expect ceded_by(tab, "brevia") == []
  tab.click("Oxbow Meadows")
  expect ceded_by(tab, "brevia") == [(31, 21)]
}

test "a damaged offer is no offer, and doesn't harm the proposal or the next Compare" {
  tab = open_comparison()
  tab.store(:unsent, "offers", each(`{"drawings":{"merrow":"##"}}`, "not JSON"))
  tab.reload()
  expect offer_summary(tab) == no_offer and tab.is_visible("See it sealed")
  compare(tab, theirs)
  expect offer_summary(tab) == "5 tracts, 41 km² in all"
}
