// A double click or double tap on a dialog's button counts once. The first press usually closes the
// dialog, so the second would land on whatever was behind it.
import browser

const longest_gap = 500ms

// This is about the width of a fingertip.
const farthest_slip_pixels = 40.0

// A click beside a dialog may close it too, and has the dialog itself as its target.
const answers = "dialog, dialog button, dialog button *"

// Where a dialog has just been answered, or that click repeated.
var answered_at: (F64, F64)? = none

// Whether the latest press is such a repeat.
var is_repeat = false

// These have to hear an event before its target does.
pub fn listen(page: HTMLElement) {
  page.on_pointerdown(event => press(event), capture: true)
  page.on_mousedown(event => drop_repeat(event), capture: true)
  page.on_click(event => click(event), capture: true)
  page.on_dblclick(event => drop_repeat(event), capture: true)
}

fn press(event: MouseEvent) {
  @is_repeat = @answered_at is some((x, y))
    and (event.client_x - x).hypot(event.client_y - y) <= farthest_slip_pixels
  if not @is_repeat { @answered_at = none }
  drop_repeat(event)
}

fn click(event: MouseEvent) {
  // A click that a key made has no count.
  if event.detail == 0 { return }
  drop_repeat(event)
  if @is_repeat or event.target?.as<Element>()?.matches(answers) == true {
    expect_repeat(event.client_x, event.client_y)
  }
}

action expect_repeat(x: F64, y: F64) {
  restart if running

  @answered_at = (x, y)

  // The time that a slow device takes to carry out the answer doesn't count.
  _ = await Window.next_frame()
  await sleep(longest_gap)
  @answered_at = none
}

fn drop_repeat(event: MouseEvent) {
  if not @is_repeat { return }
  event.prevent_default()
  event.stop_propagation()
}
