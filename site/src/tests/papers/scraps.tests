// The Enclaves tab lists each scrap too, and one scrap stops the treaty.
import test_tabs { BrowserTab, css, open_tab, role, wait }
import ../../atlas/settlements { cut_off, flip }
import ../../rules/helpers { chessboard }
import ../../rules/territory { Territory }
import ../helpers/links { open_proposal }
import ../helpers/on_the_map { cells_in, stroke }

with test_tabs

test "nobody signs while land is cut off" {
  tab = open_proposal(each(cut_off, flip(cut_off, [(8, 11)])))
  expect not tab.is_visible("Both governments agree!")
  tab.click("Treaty")
  expect tab.texts(css("dialog h2")) == ["Draft treaty of the Vale of Merrow"]
  expect tab.has_text(css(".preamble"), "They don't yet agree on scraps.")
  expect tab.is_visible("Merrow, 40\u{a0}km², is cut off from the rest of Aldory.")
  expect tab.count(css(".seal")) == 0
}

test "no old border has a scrap" {
  (sheet, enclaves) = each(("merrow", 9), ("oxbow", 4), ("wager", 16))
  expect open_tab("/?sheet={sheet}").texts(css(".term"))[..2]
    == ["Enclaves {enclaves} Aim: none", "Cut-off scraps 0 Met: none"]
}

fn open_scraps(owners: Territory) -> BrowserTab {
  tab = open_proposal(owners)
  tab.click(css(".term", showing: "Cut-off scraps"))
  tab
}

test "picking a scrap shows just its cells, and not the rest of its piece" {
  tab = open_scraps(flip(cut_off, [(8, 11)]))
  expect tab.texts(css(".summary"))
    == ["No enclaves are left.", "2 cut-off scraps. Pick one to find it on the map."]
  expect tab.texts(css(".piece"))
    == ["Merrow 40 km² of Aldory", "Land north of Lunel 1 km² of Aldory"]
  tab.click(css(".piece b", text: "Merrow"))
  expect cells_in(tab, ".spotlight") == List.filled_by(40, n => (24 + n % 8, n / 8))
  tab.click(css(".piece b", text: "Land north of Lunel"))
  expect cells_in(tab, ".spotlight") == [(8, 11)]

  stroke(tab, [(9, 11)])
  expect tab.texts(css(".piece b")) == ["Merrow"] and tab.count(css(".spotlight")) == 0
}

test "scraps are listed after the enclaves" {
  tab = open_scraps(flip(cut_off, [(7, 4)]))
  expect tab.texts(css(".summary b")) == ["1 enclave", "1 cut-off scrap"]
  expect tab.texts(css(".piece b")) == ["Mainland Brevia", "Land east of Sorel", "Merrow"]
}

test "the last of a chessboard's 652 scraps can be picked, and the treaty has a clause for each" {
  set_time_limit(120s)
  tab = open_scraps(chessboard())
  expect tab.texts(css(".term"))[..2] == ["Enclaves 0 Met: none", "Cut-off scraps 652 Aim: none"]
  if each(true, false) {
    tab.press_in(css(`[role="tree"]`), "end")
  } else {
    tab.scroll_by(css(".paper"), 0.0, 100_000.0)
  }

  wait(1s)
  last = css(".piece b", text: "Land east of Farthing (31 E, 0 N)")
  expect 0.0 < tab.bounding_box(last).y < 780.0
  tab.click(last)
  expect cells_in(tab, ".spotlight") == [(31, 21)]
  tab.click("Treaty")
  expect Set.of(tab.texts(css(".clause")).filter(it => it.contains("is cut off"))).size == 652
}

test "the tab and Help say what a scrap is" {
  tab = open_tab("/")
  tab.click(role(:tab, "Enclaves"))
  expect tab.has_text(css(".paper"), "A scrap is land that")
  tab.click("Help")
  expect tab.has_text(css("dialog"), "A scrap is land that")
}
