import test_tabs { BrowserTab, open_tab }
import ./atlas/settlements { sealed }
import ./rules/link_code

with test_tabs

fn open_sealed() -> BrowserTab { open_tab("/?sheet=merrow&offer={link_code.write(sealed)}") }

test "a press of Start over and a reload don't lose the proposal" {
  tab = open_sealed()
  tab.click("Start over")
  tab.reload()
  expect tab.is_visible("See it sealed")
}

// The labels of the controls that can be pressed, which `screen` puts in brackets.
fn controls(tab: BrowserTab) -> List<Text> {
  labels = tab.screen().split('[').list()[1..].map(it => it.cut(']').0.replace(", on", ""))
  labels.filter(it => not it.ends_with(", disabled"))
}

test "no control changes a saved proposal at one click, or at a double click" {
  set_time_limit(180s)
  is_double = each(false, true)
  tab = open_sealed()
  tab.reload()
  (saved, labels) = (tab.stored(:unsent, "proposals"), controls(tab))
  expect saved is not none and labels.has("Start over")
  for label in labels {
    tab.visit("/")
    if is_double { tab.double_click(label) } else { tab.click(label) }
    expect (label, tab.stored(:unsent, "proposals") == saved) == (label, true)
  }
}
