import test_tabs { BrowserTab, css, open_tab }
import ./atlas/settlements { cut_off, flip }
import ./rules/link_code
import ./rules/territory { Territory }

with test_tabs

fn open_merrow(owners: Territory) -> BrowserTab {
  open_tab("/?sheet=merrow&offer={link_code.write(owners)}")
}

test "nobody signs while land is cut off" {
  tab = open_merrow(each(cut_off, flip(cut_off, [(8, 11)])))
  expect not tab.is_visible("Both governments agree!")
  tab.click("Treaty")
  expect tab.texts(css("dialog h2")) == ["Draft treaty of the Vale of Merrow"]
  expect tab.has_text(css(".preamble"), "They don't yet agree on scraps.")
  expect tab.is_visible("Merrow, 40 km², is cut off from the rest of Aldory.")
  expect tab.count(css(".seal")) == 0
}

test "no old border has a scrap" {
  (sheet, enclaves) = each(("merrow", 9), ("oxbow", 4), ("wager", 16))
  expect open_tab("/?sheet={sheet}").texts(css(".term"))[..2]
    == ["Enclaves {enclaves} Aim: none", "Cut-off scraps 0 Met: none"]
}
