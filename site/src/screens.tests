// The windows that people use, and how they press what they see there.
import random
import test_tabs { BoundingBox, BrowserTab, css, open_blank_tab, wait }

pub data Device { width: Int, height: Int, has_touch: Bool = false }

pub fn Device.open(self, address: Str) -> BrowserTab {
  tab = open_blank_tab()
  if @has_touch { tab.add_touch_screen() }
  tab.resize(@width, @height)
  tab.visit(address)
  tab
}

// Layout is in fractions of a pixel, and scrolling in whole ones.
pub fn Device.shows(self, box: BoundingBox) -> Bool {
  0.0 <= box.x.round()
    and (box.x + box.width).round() <= F64(@width)
    and 0.0 <= box.y.round()
    and (box.y + box.height).round() <= F64(@height)
}

// The smallest windows on each side of each change of layout, and some others.
pub fn devices() -> List<Device> {
  var all = [360, 672, 673, 991, 992].map(width => Device { width, height: 640, has_touch: true })
  var rng = random.new(1)
  for _ in 0..4 {
    all.push(Device { width: 360 + rng.below(900), height: 640 + rng.below(500) })
  }

  all
}

// Holds the mouse's button or a finger on a point of the window, for a fifth of a second. `click`
// and `tap` would scroll to their target first, which a person doesn't.
pub fn Device.press_at(self, tab: BrowserTab, x: F64, y: F64) {
  page = tab.bounding_box(css("html"))
  if @has_touch {
    tab.finger_down(css("html"), x - page.x, y - page.y)
    wait(200ms)
    tab.finger_up()
  } else {
    tab.point_at(css("html"), x - page.x, y - page.y)
    tab.pointer_down()
    wait(200ms)
    tab.pointer_up()
  }

  // The next press mustn't count as the second of a double one.
  wait(600ms)
}

pub fn Device.press(self, tab: BrowserTab, target: Str) {
  box = tab.bounding_box(target)
  @press_at(tab, box.x + box.width / 2.0, box.y + box.height / 2.0)
}

pub fn scroll(tab: BrowserTab, over: Str, pixels: F64) { tab.scroll_by(css(over), 0.0, pixels) }
