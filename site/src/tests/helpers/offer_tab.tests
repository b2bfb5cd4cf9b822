// What a person sees in the Offer tab.
import test_tabs { BrowserTab, css, in_row, role }

pub fn listed_tracts(tab: BrowserTab) -> List<Text> { tab.texts(css(".tracts tr:has(.tract)")) }

// Unlike `texts`, `in_row` tells a reference's spaces from plain ones.
pub fn tick_box(tract: Str) -> Text {
  in_row(tract.replace(" E, ", "\u{a0}E,\u{a0}").replace(" N)", "\u{a0}N)"), role(:checkbox))
}

pub fn terms_under(tab: BrowserTab, heading: Str) -> Text {
  at = tab.texts(css(".three-ways thead th")).find(heading) else panic("there's no such column")
  tab.texts(css(".three-ways td:nth-child({at + 1})")).join(", ").replace(" (met)", "")
}

pub fn ticked_tracts(tab: BrowserTab) -> List<Text> {
  tab.texts(css(".tracts tr:has(:checked) .tract b"))
}

pub const no_offer = "There's no offer on the table."

// Opens the tab, and reads its first line.
pub fn offer_summary(tab: BrowserTab) -> Text {
  tab.click(role(:tab, "Offer"))
  tab.texts(css(".summary")).join("")
}
