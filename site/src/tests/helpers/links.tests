// Getting a painting onto the page, by way of a link.
import test_tabs { BrowserTab, open_tab }
import ../../atlas/settlements { sealed, theirs }
import ../../rules/link_code
import ../../rules/territory { Territory }

pub fn link_to(owners: Territory) -> Text { "/?sheet=merrow&offer={link_code.write(owners)}" }

pub fn compare(tab: BrowserTab, offered: Territory) {
  tab.visit(link_to(offered))
  tab.click("Compare")
}

// Opens the sealed proposal, with the other side's answer to it on the table.
pub fn open_comparison() -> BrowserTab {
  tab = open_tab(link_to(sealed))
  compare(tab, theirs)
  tab
}
