// A zoomed map pans to whatever the page points at, and is painted as any other is.
import test_tabs { BrowserTab, css, open_tab, role, wait }
import ../helpers/links { open_comparison }
import ../helpers/on_the_map { ceded_by, point, stroke }

with test_tabs

fn open_zoomed() -> BrowserTab {
  tab = open_tab("/")
  tab.click("Zoom in")
  tab
}

fn is_in_view(tab: BrowserTab, selector: Str) -> Bool {
  wait(400ms)
  (box, frame) = (tab.bounding_box(css(selector)), tab.bounding_box(css(".zoomable-frame")))
  frame.x <= box.x
    and box.x + box.width <= frame.x + frame.width
    and frame.y <= box.y
    and box.y + box.height <= frame.y + frame.height
}

test "the keys don't paint out of sight on a zoomed map" {
  tab = open_zoomed()
  for _ in 0..12 { tab.press_in(css("#map"), "shift+right") }
  expect is_in_view(tab, ".reach")
}

test "an enclave that's picked is shown on a zoomed map" {
  tab = open_zoomed()
  tab.click(role(:tab, "Enclaves"))
  tab.click(css(".piece b", text: "Sorel"))
  expect is_in_view(tab, ".spotlight")
}

test "a scrap that's picked is shown on a zoomed map" {
  tab = open_tab("/")
  stroke(tab, [(31, 21)])
  tab.click("Zoom in")
  tab.click(role(:tab, "Enclaves"))
  tab.click(css(".piece b", text: "Land east of Farthing"))
  expect is_in_view(tab, ".spotlight")
}

test "Sorel is shown again when it's picked again, at the same zoom" {
  tab = open_tab("/")
  tab.click(role(:tab, "Enclaves"))
  tab.click(css(".piece b", text: "Sorel"))
  for _ in 0..3 { tab.click("Zoom in") }
  expect not is_in_view(tab, ".spotlight")
  zoomed = tab.bounding_box(css("#map")).width
  tab.click(css(".piece b", text: "Sorel"))
  expect is_in_view(tab, ".spotlight") and tab.bounding_box(css("#map")).width == zoomed
  expect tab.texts(css("[aria-selected=true] .piece b")) == ["Sorel"]
}

test "each pick of an enclave or a scrap shows it, by a click, a tap or Enter, wherever the map is" {
  set_time_limit(120s)
  how = each("click", "tap", "enter")
  tab = open_tab("/")
  tab.click("Brevia")
  stroke(tab, [(0, 21)])
  tab.click(role(:tab, "Enclaves"))
  tab.click("Zoom in")

  // Lunel has an enclave inside it, and the last is a scrap.
  for name in ["Sorel", "Lunel", "Land south of Nook"] {
    row = css(".piece b", text: name)
    tab.click(row)
    for button in ["Zoom out", "Zoom in"] { tab.click(button) }
    expect not is_in_view(tab, ".spotlight")
    zoomed = tab.bounding_box(css("#map")).width
    match how {
      "click" => tab.click(row)
      "tap" => tab.tap(row)
      else => tab.press_in(css("[role=tree]:has([aria-selected=true])"), "enter")
    }

    expect is_in_view(tab, ".spotlight") and tab.bounding_box(css("#map")).width == zoomed
    expect tab.texts(css("[aria-selected=true] .piece b")) == [name]
  }
}

test "a tract that's picked is shown on a zoomed map" {
  tab = open_comparison()
  tab.click("Zoom in")
  tab.click(css(".tract b", text: "Land east of Bellac"))
  expect is_in_view(tab, ".spotlight")
}

test "the cursor's cell is drawn and in view all round the map, with any tool and zoom" {
  set_time_limit(180s)
  tab = open_zoomed()
  if each(false, true) { tab.click("Zoom in") }
  var x = 16, y = 11

  // A mouse that's resting on the map mustn't take the cursor back as the map moves under it.
  wait(1s)
  point(tab, x, y)
  for (tool, key, dx, dy) in [
    ("a", "right", 1, 0), ("b", "up", 0, -1), ("h", "left", -1, 0), ("r", "down", 0, 1),
    ("m", "right", 1, 0),
  ] {
    tab.press_in(css("#map"), tool)
    while 0 <= x + dx < 32 and 0 <= y + dy < 22 {
      tab.press(key)
      x += dx
      y += dy
      if (x + y) % 5 == 0 or not (0 <= x + dx < 32 and 0 <= y + dy < 22) {
        expect is_in_view(tab, "#map path[d='M{40 * x} {40 * y}h40v40h-40z']:last-child")
      }
    }
  }
}

test "enclaves, roads and the ends of the tour's legs all come into a zoomed view" {
  set_time_limit(180s)
  tab = open_zoomed()
  tab.click(role(:tab, "Enclaves"))
  for name in tab.texts(css(".piece b")).filter(it => not it.starts_with("Mainland")) {
    tab.click(css(".piece b", text: name))
    expect is_in_view(tab, ".spotlight")
  }

  // The Mill Road runs 12.5 km from north to south, which is too far to fit. Nook is on it.
  tab.click(role(:tab, "Roads"))
  tab.click(css(".choice", showing: "Mill Road"))
  expect is_in_view(tab, ".village[transform='translate(220 660)']")
  tab.click(css(".choice", showing: "Pilgrims' Road"))
  expect is_in_view(tab, ".spotlight")

  tab.click("Zoom in")
  tab.click(role(:tab, "Walk"))
  tab.click("Walk it")
  for marker in 2..20 {
    expect is_in_view(tab, ".marker:nth-child({marker} of .marker)")
    wait(600ms)
  }
}

test "painting finds the right cell while zoomed in, and only Move drags the map" {
  tab = open_tab("/")
  tab.click("Zoom in")
  wait(1s)
  zoomed = tab.bounding_box(css("#map"))
  stroke(tab, [(17, 9), (18, 9)])
  expect tab.bounding_box(css("#map")) == zoomed
  tab.click("Move")
  stroke(tab, [(20, 12), (22, 12)])
  expect tab.bounding_box(css("#map")).x > zoomed.x
  expect ceded_by(tab, "brevia") == [(17, 9), (18, 9)]
}
