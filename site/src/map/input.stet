// Turns the pointer and the keys into uses of the tool that's in hand.
import ../rules/edges { Heading }
import ../rules/grid { Spot }
import ../state/proposal
import ../state/tools
import ./shapes { cell_size, full_height, full_width, margin }

// No screen reaches this many cells from the map.
const farthest = 10_000

// The pointer that's painting. A second finger is ignored until this one lifts.
var painter: Int? = none

fn spot_under(event: PointerEvent) -> Spot {
  x = (event.x / event.width * F64(full_width) - F64(margin)) / F64(cell_size)
  y = (event.y / event.height * F64(full_height) - F64(margin)) / F64(cell_size)
  Spot {
    column: x.floor().to_int_clamped(-farthest, farthest),
    row: y.floor().to_int_clamped(-farthest, farthest),
  }
}

pub fn press(event: PointerEvent) {
  point(event)

  // The zoomable frame round the map only hears a press while Move is the tool.
  if tools.tool == :pan { return }
  event.stop_propagation()
  if event.button != 0 or (@painter is some(painter) and painter != event.id) { return }
  @painter = event.id
  tools.press(spot_under(event))
}

fn point(event: PointerEvent) { tools.point_at(spot_under(event).cell()) }

pub fn move(event: PointerEvent) {
  point(event)
  if @painter == event.id { proposal.extend_stroke(spot_under(event)) }
}

pub fn lift(event: PointerEvent, is_canceled: Bool = false) {
  if @painter != event.id { return }
  @painter = none
  if is_canceled { proposal.cancel_stroke() } else { proposal.end_stroke() }
}

// Each sheet has a new map, which may never hear the release of a press on the last one.
task forget_painter {
  restart on proposal.frontier

  @painter = none
}

table heading_of(key: Str) -> Heading? {
  "ArrowUp"    => :north
  "ArrowRight" => :east
  "ArrowDown"  => :south
  "ArrowLeft"  => :west
  else         => none
}

// Returns whether the key was used.
pub fn press_key(event: KeyEvent) -> Bool {
  if @painter is not none or event.ctrl or event.alt or event.meta { return false }
  if heading_of(event.key) is some(heading) {
    tools.step(heading, paints: event.shift)
  } else if event.key is " " | "Enter" {
    if not event.repeat { tools.use_at_cursor() }
  } else {
    return false
  }

  event.prevent_default()
  true
}
