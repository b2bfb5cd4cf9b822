// Whatever the page points at can be seen, with or without a mouse.
import test_tabs { BrowserTab, css, open_tab, role, wait }

with test_tabs

fn open_zoomed() -> BrowserTab {
  tab = open_tab("/")
  tab.click("Zoom in")
  tab
}

fn is_in_view(tab: BrowserTab, selector: Str) -> Bool {
  wait(400ms)
  (box, frame) = (tab.bounding_box(css(selector)), tab.bounding_box(css(".zoomable-frame")))
  frame.x <= box.x
    and box.x + box.width <= frame.x + frame.width
    and frame.y <= box.y
    and box.y + box.height <= frame.y + frame.height
}

test "the keys don't paint out of sight on a zoomed map" {
  tab = open_zoomed()
  for _ in 0..12 { tab.press_in(css("#map"), "shift+right") }
  expect is_in_view(tab, ".reach")
}

test "an enclave that's picked is shown on a zoomed map" {
  tab = open_zoomed()
  tab.click(role(:tab, "Enclaves"))
  tab.click(css(".piece b", text: "Sorel"))
  expect is_in_view(tab, ".spotlight")
}

test "with Hand over, the map shows where the keys have got to within a piece" {
  tab = open_tab("/")
  for key in ["h", "right"] { tab.press_in(css("#map"), key) }
  expect tab.count(css("#map path[d='M680 440h40v40h-40z']")) == 1
}
