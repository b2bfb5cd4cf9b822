// A double click or double tap counts once where its second press would do harm, which is with Hand
// over and on a dialog's button.
import browser
import ../rules/grid { Spot }
import ../rules/territory { Territory }
import ../state/press { Presser }
import ../state/proposal

// A pointer's press has no click count, so the page times double presses itself.
const longest_gap = 500ms

// A press with Hand over, and the painting that it left.
data HandOver { at: Spot, time_stamp: F64, owners: Territory }

var last_hand_over: HandOver? = none

// A piece that's handed over merges with its neighbors, so a second press would give them all away.
pub fn hand_over_once(at: Spot, time_stamp: F64, presser: Presser) {
  is_second = @last_hand_over is some(last)
    and last.at == at
    and time_stamp - last.time_stamp <= F64(longest_gap.ms())
    and last.owners == proposal.owners
  if not is_second { press.begin(at, presser) }
  @last_hand_over = HandOver { at, time_stamp, owners: proposal.owners }
}

// The rest of this file is for dialogs. The first press usually closes one, so the second would
// land on whatever was behind it.

// Two presses are in the same place if they're no further apart than this.
const fingertip_pixels = 40.0

// A click beside a dialog may close it too, and has the dialog itself as its target.
const answers = "dialog, dialog button, dialog button *"

// Where a dialog has just been answered, or that click repeated.
var answered_at: (F64, F64)? = none

// Whether the latest press is such a repeat.
var is_repeat = false

// These have to hear an event before its target does.
pub fn listen(page: HTMLElement) {
  page.on_pointerdown(event => come_down(event), capture: true)
  page.on_mousedown(event => drop_repeat(event), capture: true)
  page.on_click(event => click(event), capture: true)
  page.on_dblclick(event => drop_repeat(event), capture: true)
}

fn come_down(event: MouseEvent) {
  @is_repeat = @answered_at is some((x, y))
    and (event.client_x - x).hypot(event.client_y - y) <= fingertip_pixels
  if not @is_repeat { @answered_at = none }
  drop_repeat(event)
}

fn click(event: MouseEvent) {
  // A click that a key made has no count.
  if event.detail == 0 { return }
  drop_repeat(event)
  if @is_repeat or event.target?.as<Element>()?.matches(answers) == true {
    expect_repeat(event.client_x, event.client_y)
  }
}

action expect_repeat(x: F64, y: F64) {
  restart if running

  @answered_at = (x, y)

  // The time that a slow device takes to carry out the answer doesn't count.
  _ = await Window.next_frame()
  await sleep(longest_gap)
  @answered_at = none
}

fn drop_repeat(event: MouseEvent) {
  if not @is_repeat { return }
  event.prevent_default()
  event.stop_propagation()
}
