// Turns the pointer and the keys into uses of the tool that's in hand.
import ../rules/edges { Heading }
import ../rules/grid { Spot }
import ../rules/territory { Territory }
import ../state/proposal
import ../state/reading
import ../state/tools
import ./shapes { cell_size, full_height, full_width, margin }

// No screen reaches this many cells from the map.
const farthest = 10_000

// The press that's painting. Any other is ignored until this one lifts.
var painter: PointerEvent? = none

// A pointer that's this near to where it came down may only have slipped.
const slip_pixels = 16.0

// A pointer's press has no click count, so the page times double clicks itself.
const double_click_ms = 500.0

// A press with Hand over, and the painting that it left.
data HandOver { at: Spot, time_stamp: F64, owners: Territory }

var last_hand_over: HandOver? = none

fn spot_under(event: PointerEvent) -> Spot {
  x = (event.x / event.width * F64(full_width) - F64(margin)) / F64(cell_size)
  y = (event.y / event.height * F64(full_height) - F64(margin)) / F64(cell_size)
  Spot {
    column: x.floor().to_int_clamped(-farthest, farthest),
    row: y.floor().to_int_clamped(-farthest, farthest),
  }
}

pub fn press(event: PointerEvent) {
  point(event)

  // The zoomable frame round the map only hears a press while Move is the tool.
  if tools.tool == :pan { return }
  event.stop_propagation()
  if event.button != 0 or (@painter is some(painter) and painter.id != event.id) { return }
  @painter = event

  // If the walk went on, it would move the map under the press.
  reading.pause_tour()
  if tools.tool == :hand_over { hand_over_once(event) } else { tools.press(spot_under(event)) }
}

// A piece that's handed over merges with its neighbors, so a second click would give them all away.
fn hand_over_once(event: PointerEvent) {
  at = spot_under(event)
  is_repeat = @last_hand_over is some(last)
    and last.at == at
    and event.time_stamp - last.time_stamp <= double_click_ms
    and last.owners == proposal.owners
  if not is_repeat { tools.press(at) }

  // A finger's work isn't kept until it lifts, since it may be half of a pinch.
  if not event.touch { proposal.end_stroke() }
  @last_hand_over = HandOver { at, time_stamp: event.time_stamp, owners: proposal.owners }
}

fn point(event: PointerEvent) { tools.point_at(spot_under(event).cell()) }

pub fn move(event: PointerEvent) {
  point(event)
  if @painter is some(painter) and painter.id == event.id {
    proposal.extend_stroke(spot_reached(painter, event))
  }
}

// The map may have been gliding when it was pressed. So a slip is measured on the map as it was
// then, or it would paint all that has passed under the pointer since.
fn spot_reached(start: PointerEvent, event: PointerEvent) -> Spot {
  (across, down) = (event.client_x - start.client_x, event.client_y - start.client_y)
  if across.hypot(down) > slip_pixels { return spot_under(event) }
  spot_under(PointerEvent { ..start, x: start.x + across, y: start.y + down })
}

pub fn lift(event: PointerEvent, is_canceled: Bool = false) {
  if @painter?.id != event.id { return }
  @painter = none
  if is_canceled { proposal.cancel_stroke() } else { proposal.end_stroke() }
}

// Takes back whatever a finger has done since it came down.
pub fn drop_touch() {
  if @painter is some(painter) and painter.touch { lift(painter, is_canceled: true) }
}

// Each sheet has a new map, which may never hear the release of a press on the last one.
task forget_painter {
  restart on proposal.frontier

  @painter = none
}

table heading_of(key: Str) -> Heading? {
  "ArrowUp"    => :north
  "ArrowRight" => :east
  "ArrowDown"  => :south
  "ArrowLeft"  => :west
  else         => none
}

// Returns whether the key was used.
pub fn press_key(event: KeyEvent) -> Bool {
  if @painter is not none or event.ctrl or event.alt or event.meta { return false }
  if heading_of(event.key) is some(heading) {
    tools.step(heading, paints: event.shift)
  } else if event.key is " " | "Enter" {
    if not event.repeat { tools.use_at_cursor() }
  } else {
    return false
  }

  event.prevent_default()
  true
}
