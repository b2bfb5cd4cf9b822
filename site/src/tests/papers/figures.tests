// A figure has its thousands marked, and stays on one line with its km or km².
import test_tabs { BrowserTab, css, open_tab, role }
import ../../atlas/settlements { cut_off, sealed, theirs }
import ../helpers/links { compare, link_to, link_with, open_proposal }

with test_tabs

// Its border winds up and down the whole map, in one line.
const winding = link_with("00000001{"2aaaaaab55555555".repeat(10)}ffffffff")

test "a line's title has a comma in its length, in the walk, the treaty and its download" {
  set_time_limit(120s)
  title = "From the western edge to the northern, 1,202 km"
  tab = open_tab(winding)
  tab.click(role(:tab, "Walk"))
  expect tab.texts(css(".passage h3")).has(title)
  tab.click("Treaty")
  expect tab.texts(css("dialog h3")).has("Article 5. {title}")
  tab.click("Download")
  expect tab.downloads()[0].text().contains("Article 5. {title}\n")
}

test "the treaty keeps 7 with its km² on a phone, and its download has a plain space" {
  tab = open_proposal(sealed)
  tab.resize(360, 640)
  tab.click("Treaty")
  expect tab.count(css(".clause", showing: "Land north of Bellac passes to Aldory: 7\u{a0}km²"))
    == 1
  tab.click("Download")
  expect tab.downloads()[0].text().contains("Land north of Bellac passes to Aldory: 7 km²")
}

// `showing` tells a plain space from one that doesn't break.
fn count_units_after(tab: BrowserTab, space: Str) -> Int {
  "0123456789".bytes.sum(digit => tab.count(css("body", showing: "{Char(digit)}{space}km")))
}

fn has_four_digits_in_a_row(text: Str) -> Bool {
  var run = 0
  for byte in text.bytes {
    run = if byte.is_digit() { run + 1 } else { 0 }
    if run == 4 { return true }
  }

  false
}

test "no figure in any paper or in the treaty lacks its comma, or can part from its unit" {
  set_time_limit(180s)
  tab = open_tab(each(winding, link_to(cut_off)))
  compare(tab, theirs)
  for button in ["Exchange", "Enclaves", "Roads", "Walk", "Offer", "Treaty"] {
    tab.click(css("button", text: button))
    expect (button, count_units_after(tab, " ")) == (button, 0)
    expect (button, tab.screen().lines().filter(has_four_digits_in_a_row)) == (button, [])
  }

  expect count_units_after(tab, "\u{a0}") > 0
}
