// Follows the mouse or a finger, and decides when a press on the map begins, lifts or is dropped.
// state/press.stet says what it does.
import browser
import ../map/shapes { cell_size, full_height, full_width, margin }
import ../rules/grid { Spot }
import ../state/press { Presser }
import ../state/proposal
import ../state/reading
import ../state/tools
import ./double_press

// No screen reaches this many cells from the map.
const farthest = 10_000

// A pointer that's this near to where it came down may only have slipped.
const slip_pixels = 16.0

// The event that began the press on the map, until it lifts. No other pointer paints meanwhile, and
// if this one is a finger, a second finger drops its press.
var painter: PointerEvent? = none

pub live is_down = @painter is not none

// These have to hear a press anywhere on the page, and before its target does.
pub fn listen(page: HTMLElement) {
  double_press.listen(page)
  page.on_pointerdown(event => {
    // A finger is only primary if it came down when there was no other.
    if event.is_primary { return }

    // A pinch never paints. A phone's map is small, so either finger may miss it.
    if @painter is some(painter) and painter.touch { cancel(painter) }
    if tools.tool != :pan { event.stop_propagation() }
  }, capture: true)
}

pub fn come_down(event: PointerEvent) {
  at = spot_under(event)
  tools.point_at(at.cell())

  // The zoomable frame round the map only hears a press while Move is the tool.
  if tools.tool == :pan { return }
  event.stop_propagation()
  if event.button != 0 or (@painter is some(painter) and painter.id != event.id) { return }
  @painter = event

  // If the walk went on, it would move the map under the press.
  reading.pause_tour()
  presser: Presser = if event.touch { :finger } else { :mouse }
  if tools.tool == :hand_over {
    double_press.hand_over_once(at, event.time_stamp, presser)
  } else {
    press.begin(at, presser)
  }
}

pub fn move(event: PointerEvent) {
  tools.point_at(spot_under(event).cell())
  if @painter is some(painter) and painter.id == event.id {
    press.slide(spot_reached(painter, event))
  }
}

pub fn lift(event: PointerEvent) {
  if @painter?.id != event.id { return }
  @painter = none
  press.keep()
}

pub fn cancel(event: PointerEvent) {
  if @painter?.id != event.id { return }
  @painter = none
  press.drop()
}

// Each sheet has a new map, which may never hear the release of a press on the last one.
task forget_painter {
  restart on proposal.frontier

  @painter = none
}

fn spot_under(event: PointerEvent) -> Spot {
  x = (event.x / event.width * F64(full_width) - F64(margin)) / F64(cell_size)
  y = (event.y / event.height * F64(full_height) - F64(margin)) / F64(cell_size)
  Spot {
    column: x.floor().to_int_clamped(-farthest, farthest),
    row: y.floor().to_int_clamped(-farthest, farthest),
  }
}

// The map may have been gliding when it was pressed. So a slip is measured on the map as it was
// then, or it would paint all that has passed under the pointer since.
fn spot_reached(start: PointerEvent, event: PointerEvent) -> Spot {
  (across, down) = (event.client_x - start.client_x, event.client_y - start.client_y)
  if across.hypot(down) > slip_pixels { return spot_under(event) }
  spot_under(PointerEvent { ..start, x: start.x + across, y: start.y + down })
}
