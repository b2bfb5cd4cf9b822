import test_tabs { css, open_tab, role }

with test_tabs

test "the page opens on the old frontier" {
  tab = open_tab("/")
  expect tab.texts(css("h2")) == ["The Vale of Merrow"]
  expect tab.count(css(".village")) == 12

  // Thimble is Aldory's, and Bellac is Brevia's.
  aldory = tab.attribute(css(".of-aldory .land"), "d") else ""
  expect aldory.contains("M960 280h") and not aldory.contains("M1040 200h")

  // This loop goes round the lone cell in the south-east.
  border = tab.attribute(css(".border"), "d") else ""
  expect border.contains("M1160 720L1160 760L1200 760L1200 720L1160 720")
}

test "the page fits a phone, and a small laptop shows all of the terms" {
  tab = open_tab("/?sheet=wager")
  tab.resize(360, 740)
  for paper in ["Exchange", "Enclaves", "Roads", "Walk"] {
    tab.click(role(:tab, paper))
    expect not tab.overflows_horizontally(css("html"))
  }

  tab.resize(1366, 700)
  terms = tab.bounding_box(css(".terms"))
  expect terms.y + terms.height <= 700.0
}
