// The treaty, on the page, in print and in its download.
import test_tabs { css, open_tab }
import ../../atlas/merrow
import ../../atlas/settlements { sealed }
import ../../rules/helpers { dots }
import ../../words/gazetteer
import ../../words/walker
import ../helpers/links { link_to, open_proposal }
import ../helpers/on_the_map { cells_in, hand_over, settle_merrow }

with test_tabs

test "a draft says what's ceded, what's left and what's still in dispute" {
  tab = open_tab("/")
  hand_over(tab, [(5, 3), (24, 17)])
  tab.click("Treaty")
  expect tab.texts(css("dialog h2")) == ["Draft treaty of the Vale of Merrow"]
  expect tab.has_text(css(".preamble"), "They don't yet agree on enclaves, roads and markers.")
  expect tab.count(css(".seal")) == 0
  clauses = tab.texts(css(".clause"))
  expect clauses[..6] == [
    "Aldory cedes 8 km² to Brevia, with 0 farms and 110 residents. That includes Farthing.",
    "Brevia cedes 9 km² to Aldory, with 1 farm and 96 residents. That includes Sorel.",
    "Sorel passes to Aldory: 9 km², 1 farm and 96 residents.",
    "Farthing passes to Brevia: 8 km², 0 farms and 110 residents.",
    "Merrow belongs to Aldory, and is surrounded by Mainland Brevia.",
    "Bellac belongs to Brevia, and is surrounded by Merrow.",
  ]
  expect clauses.has("The Salt Road crosses the border 7 times.")
  expect clauses.has("The Pilgrims' Road lies wholly in Brevia.")
}

test "the walk in a downloaded treaty retraces the border" {
  tab = open_tab("/")
  tab.click("Treaty")
  tab.click("Download")
  [file] = tab.downloads() else panic("one file was expected")
  expect file.name == "treaty-merrow.txt"
  text = file.text()
  expect text.contains("Article 1. The exchange\nAldory cedes nothing.\nBrevia cedes nothing.\n")
  expect text.contains(walker.conventions) and not text.contains("\u{a0}")
  walker.expect_to_retrace(text.lines().map(line => Text(line)), merrow.map, merrow.map.old_owners)
}

test "the treaty on the page lists all 150 enclaves, and the download says just the same" {
  tab = open_proposal(dots())
  tab.click("Treaty")
  shown = tab.texts(css("dialog article :is(h2, h3, p)"))
  expect shown.filter(it => it.contains("surrounded"))
    == gazetteer.enclaves_on(merrow.map, dots()).map(it => {
      "{it.name} belongs to Aldory, and is surrounded by Mainland Brevia."
    })

  tab.click("Download")
  [file] = tab.downloads() else panic("one file was expected")
  expect file.text().lines().filter(line => line != "").map(line => Text(line)) == shown
}

test "the treaty is sealed for just as long as every term is met" {
  set_time_limit(120s)
  tab = open_tab("/")
  settle_merrow(tab)
  tab.click("See it sealed")
  expect tab.texts(css("dialog h2")) == ["Treaty of the Vale of Merrow"]
  expect tab.count(css(".seal")) == 2 and tab.count(css("dialog .marker")) == 27
  expect tab.is_visible("The border runs for 68\u{a0}km, and has 27 markers.")
  tab.click("Close")
  tab.click("Undo")
  expect not tab.is_visible("See it sealed")
}

test "the treaty's map has the old border, the ceded land and a key, in print too" {
  tab = open_tab("/")
  old_border = tab.attribute(css(".border"), "d")
  tab.visit(link_to(sealed))
  tab.click("Treaty")
  tab.set_printing(each(false, true))
  expect tab.attribute(css("dialog .old-border"), "d") == old_border
  expect tab.texts(css(".key > span"))
    == ["Aldory", "Brevia", "Ceded by Aldory", "Ceded by Brevia", "Old border"]

  // Aldory cedes Eastwick, and Brevia cedes Sorel.
  for (country, village) in [("aldory", (16, 13)), ("brevia", (5, 3))] {
    ceded = "dialog .of-{country} .ceded"
    expect cells_in(tab, ceded).size == 109 and cells_in(tab, ceded).has(village)
    stripes = tab.attribute(css("dialog .of-{country} pattern"), "id") else panic("it has an id")
    expect tab.attribute(css(ceded), "fill") == "url(#{stripes})"
    expect tab.count(css("#map #{stripes}")) == 0
  }
}

test "each of the other sheets has its own draft, which downloads under its own name" {
  (name, title) = each(("oxbow", "Oxbow Meadows"), ("wager", "the Bishop's Wager"))
  tab = open_tab("/?sheet={name}")
  tab.click("Treaty")
  expect tab.texts(css("dialog h2")) == ["Draft treaty of {title}"]
  preamble = tab.texts(css(".preamble"))[0]
  expect preamble.ends_with("They don't yet agree on enclaves, roads and markers.")
  tab.click("Download")
  expect tab.downloads().map(it => it.name) == ["treaty-{name}.txt"]
}
