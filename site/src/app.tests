import test_tabs { css, open_tab, role, wait }
import ./atlas/settlements { sealed }
import ./rules/helpers { chessboard, dots, rings, sketch }
import ./tests/helpers/links { compare, open_proposal }

with test_tabs

test "the page opens on the old frontier" {
  tab = open_tab("/")
  expect tab.texts(css("h2")) == ["The Vale of Merrow"]
  expect tab.has_text(css("hgroup"), "have left a sliver of Aldory")
  expect tab.count(css(".village")) == 12
  farms = tab.attribute(css("#map .farms"), "d") else ""
  expect farms.starts_with("M220 60m") and farms.bytes.count(byte => byte == 'M') == 57

  // Thimble is Aldory's, and Bellac is Brevia's.
  aldory = tab.attribute(css(".of-aldory .land"), "d") else ""
  expect aldory.contains("M960 280h") and not aldory.contains("M1040 200h")

  // This loop goes round the lone cell in the south-east.
  border = tab.attribute(css(".border"), "d") else ""
  expect border.contains("M1160 720L1160 760L1200 760L1200 720L1160 720")
}

test "the page fits a phone, and a small laptop shows all of the terms" {
  tab = open_tab("/?sheet=wager")
  tab.resize(360, 740)
  for paper in ["Exchange", "Enclaves", "Roads", "Walk", "Offer"] {
    tab.click(role(:tab, paper))
    expect not tab.overflows_horizontally(css("html"))
  }

  tab.resize(1366, 700)
  terms = tab.bounding_box(css(".terms"))
  expect terms.y + terms.height <= 700.0
}

test "all seven terms fit a small laptop and a phone, even with their widest figures" {
  tab = open_proposal(each(sketch([]), dots()))
  tab.resize(1366, 700)
  terms = tab.bounding_boxes(css(".term"))
  expect terms.size == 7 and terms.all(it => it.y + it.height <= 700.0)
  for width in [1366, 992, 673, 360] {
    tab.resize(width, 700)
    expect not tab.overflows_horizontally(css("html, .terms, .term"))
  }
}

test "the tabs and tables fit their panel, even with their widest figures" {
  set_time_limit(120s)
  (mine, offered) = each((sealed, chessboard()), (sketch([]), dots()), (dots(), sealed))
  tab = open_proposal(mine)
  compare(tab, offered)
  for paper in ["Offer", "Exchange"] {
    tab.click(role(:tab, paper))
    for (width, height) in [(992, 700), (360, 640)] {
      tab.resize(width, height)
      expect not tab.overflows_horizontally(css(`[role="tablist"], .paper, .data-table, th, td`))
    }
  }
}

test "the legend fits under the map" {
  tab = open_tab("/")
  for width in [360, 672, 673, 991, 992] {
    tab.resize(width, 640)
    expect tab.bounding_box(css(".legend")).height <= tab.bounding_box(css(".caption")).height
  }
}

test "ten nested enclaves can all be read, even on a phone" {
  tab = open_proposal(rings())
  tab.resize(360, 740)
  tab.click(role(:tab, "Enclaves"))
  expect tab.texts(css(`[aria-level="11"] small`))
    == ["24 km² of Aldory, inside Land south of Vauclair (11 E, 12 N)"]
  innermost = tab.bounding_box(css(`[aria-level="11"] .piece`))
  expect innermost.x + innermost.width <= 345.0
}

test "the last of 150 enclaves can be reached" {
  tab = open_proposal(dots())
  tab.click(role(:tab, "Enclaves"))
  expect tab.texts(css(".summary b")) == ["150 enclaves"]
  tab.press_in(css(`[role="tree"]`), "end")
  wait(1s)
  last = tab.bounding_box(css(".piece b", text: "Land east of Farthing (29 E, 2 N)"))
  expect 0.0 < last.y < 780.0
}

test "nothing that a person does at random breaks the page" {
  set_time_limit(120s)
  open_tab("/").run_random_steps(80)
}
