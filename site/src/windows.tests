// The map stays in view while the papers are used, in any window of at least 360 by 640.
import test_tabs { BoundingBox, BrowserTab, css, open_blank_tab, role, wait }

with test_tabs

data Device { width: Int, height: Int, has_touch: Bool = false }

fn Device.open(self, address: Str) -> BrowserTab {
  tab = open_blank_tab()
  if @has_touch { tab.add_touch_screen() }
  tab.resize(@width, @height)
  tab.visit(address)
  tab
}

// Layout is in fractions of a pixel, and scrolling in whole ones.
fn Device.shows(self, box: BoundingBox) -> Bool {
  0.0 <= box.x.round()
    and (box.x + box.width).round() <= F64(@width)
    and 0.0 <= box.y.round()
    and (box.y + box.height).round() <= F64(@height)
}

fn expect_map_and_leg(device: Device, tab: BrowserTab, index: Int) {
  leg = css("#leg-{index} [aria-pressed='true']")
  (map, words) = (tab.bounding_box(css("#map")), tab.bounding_box(leg))
  expect device.shows(map)
  expect device.shows(words)

  // Pointing fails if the words are covered there, or scrolled out of their list.
  for y in [2.0, words.height - 2.0] { tab.point_at(leg, words.width / 2.0, y) }
}

test "on a tablet, Walk it shows the whole map and the words of the 21st leg, and of the last" {
  set_time_limit(180s)
  device = each(Device { width: 900, height: 700 }, Device { width: 768, height: 1024 })
  tab = device.open("/")
  tab.click(role(:tab, "Walk"))
  tab.click("Walk it")
  wait(20500ms)
  expect_map_and_leg(device, tab, 20)
  last = tab.count(css(".passage li")) - 1
  wait(1s * (last - 20))
  expect_map_and_leg(device, tab, last)
}
