// The page as a whole. Its other tests are in tests/, by subject.
import test_tabs { css, open_tab }

with test_tabs

test "the page opens on the old frontier" {
  tab = open_tab("/")
  expect tab.texts(css("h2")) == ["The Vale of Merrow"]
  expect tab.has_text(css("hgroup"), "have left a sliver of Aldory")
  expect tab.count(css(".village")) == 12
  farms = tab.attribute(css("#map .farms"), "d") else ""
  expect farms.starts_with("M220 60m") and farms.bytes.count(byte => byte == 'M') == 57

  // Thimble is Aldory's, and Bellac is Brevia's.
  aldory = tab.attribute(css(".of-aldory .land"), "d") else ""
  expect aldory.contains("M960 280h") and not aldory.contains("M1040 200h")

  // This loop goes round the lone cell in the south-east.
  border = tab.attribute(css(".border"), "d") else ""
  expect border.contains("M1160 720L1160 760L1200 760L1200 720L1160 720")
}

test "nothing that a person does at random breaks the page" {
  set_time_limit(120s)
  open_tab("/").run_random_steps(80)
}
