// The windows that people use, and how they press what they see there.
import random
import test_tabs { BoundingBox, BrowserTab, css, open_blank_tab, wait }

pub data Device { width: Int, height: Int, has_touch: Bool = false }

// This is the window that `open_tab` gives.
pub const laptop = Device { width: 1280, height: 800 }
pub const phone = Device { width: 390, height: 844, has_touch: true }
pub const small_phone = Device { width: 360, height: 640, has_touch: true }

pub fn Device.open(self, address: Str) -> BrowserTab {
  tab = open_blank_tab()
  if @has_touch { tab.add_touch_screen() }
  tab.resize(@width, @height)
  tab.visit(address)
  tab
}

// Layout is in fractions of a pixel, and scrolling in whole ones.
pub fn Device.shows(self, box: BoundingBox) -> Bool {
  0.0 <= box.x.round()
    and (box.x + box.width).round() <= F64(@width)
    and 0.0 <= box.y.round()
    and (box.y + box.height).round() <= F64(@height)
}

// The smallest windows on each side of each change of layout, and some others.
pub fn devices() -> List<Device> {
  var all = [360, 672, 673, 991, 992].map(width => Device { width, height: 640, has_touch: true })
  var rng = random.new(1)
  for _ in 0..4 {
    all.push(Device { width: 360 + rng.below(900), height: 640 + rng.below(500) })
  }

  all
}

// Puts the mouse's button or a finger down on a point of the window. `click` and `tap` would scroll
// to their target first, which a person doesn't.
pub fn Device.hold_at(self, tab: BrowserTab, x: F64, y: F64) {
  foremost = css(if tab.count(css("dialog")) > 0 { "dialog" } else { "html" })
  box = tab.bounding_box(foremost)
  if @has_touch { return tab.finger_down(foremost, x - box.x, y - box.y) }
  tab.point_at(foremost, x - box.x, y - box.y)
  tab.pointer_down()
}

pub fn Device.slide_to(self, tab: BrowserTab, x: F64, y: F64) {
  page = tab.bounding_box(css("html"))
  if @has_touch { return tab.finger_move(css("html"), x - page.x, y - page.y) }
  tab.point_at(css("html"), x - page.x, y - page.y)
}

pub fn Device.release(self, tab: BrowserTab) {
  if @has_touch { tab.finger_up() } else { tab.pointer_up() }
}

pub fn Device.press_at(self, tab: BrowserTab, x: F64, y: F64) {
  @hold_at(tab, x, y)
  wait(200ms)
  @release(tab)

  // The next press mustn't count as the second of a double one.
  wait(600ms)
}

pub fn Device.press(self, tab: BrowserTab, target: Str) {
  (x, y) = middle_of(tab.bounding_box(target))
  @press_at(tab, x, y)
}

// Presses each of these points of the window in turn, 120 ms apart, and then waits for a second.
pub fn Device.press_quickly(self, tab: BrowserTab, points: [(F64, F64)]) {
  for (x, y) in points {
    @hold_at(tab, x, y)
    wait(40ms)
    @release(tab)
    wait(80ms)
  }

  wait(1s)
}

pub fn Device.double_press(self, tab: BrowserTab, target: Str) {
  middle = middle_of(tab.bounding_box(target))
  @press_quickly(tab, [middle, middle])
}

pub fn middle_of(box: BoundingBox) -> (F64, F64) {
  (box.x + box.width / 2.0, box.y + box.height / 2.0)
}

// Where the middle of a cell is in the window.
pub fn place_of(tab: BrowserTab, column: Int, row: Int) -> (F64, F64) {
  map = tab.bounding_box(css("#map"))
  scale = map.width / 1340.0
  (map.x + scale * F64(column * 40 + 50), map.y + scale * F64(row * 40 + 50))
}

pub fn scroll(tab: BrowserTab, over: Str, pixels: F64) { tab.scroll_by(css(over), 0.0, pixels) }
pub fn scroll_to_end(tab: BrowserTab) { scroll(tab, ".caption", 5000.0) }
