import test_tabs { BrowserTab, open_tab }
import ./atlas/settlements { sealed }
import ./rules/link_code

with test_tabs

fn open_sealed() -> BrowserTab { open_tab("/?sheet=merrow&offer={link_code.write(sealed)}") }

test "a press of Start over and a reload don't lose the proposal" {
  tab = open_sealed()
  tab.click("Start over")
  tab.reload()
  expect tab.is_visible("See it sealed")
}
