// Getting a painting onto the page, by way of a link.
import test_tabs { BrowserTab, open_tab }
import ../../atlas/atlas { Frontier }
import ../../atlas/settlements { sealed, theirs }
import ../../rules/link_code
import ../../rules/territory { Territory }
import ./devices { Device, laptop }

pub fn link_with(code: Str, on: Frontier = :merrow) -> Text { "/?sheet={on.name}&offer={code}" }

pub fn link_to(owners: Territory, on: Frontier = :merrow) -> Text {
  link_with(link_code.write(owners), on: on)
}

pub fn open_proposal(owners: Territory, on: Frontier = :merrow) -> BrowserTab {
  open_tab(link_to(owners, on: on))
}

pub fn compare(tab: BrowserTab, offered: Territory, on: Frontier = :merrow) {
  tab.visit(link_to(offered, on: on))
  tab.click("Compare")
}

// Opens the sealed proposal, with the other side's answer to it on the table.
pub fn open_comparison(device: Device = laptop) -> BrowserTab {
  tab = device.open(link_to(sealed))
  compare(tab, theirs)
  tab
}
