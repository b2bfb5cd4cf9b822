// The keys that move the cursor over the map, and use the tool there.
import ../rules/edges { Heading }
import ../rules/grid { Cell, cell_at, column_of, columns, row_of, rows, spot_of }
import ../state/press
import ../state/tools
import ./pointer

table heading_of(key: Str) -> Heading? {
  "ArrowUp"    => :north
  "ArrowRight" => :east
  "ArrowDown"  => :south
  "ArrowLeft"  => :west
  else         => none
}

// Returns whether the key was used.
pub fn press_key(event: KeyEvent) -> Bool {
  if pointer.is_down or event.ctrl or event.alt or event.meta { return false }
  if heading_of(event.key) is some(heading) {
    step(heading, paints: event.shift)
  } else if event.key is " " | "Enter" {
    if not event.repeat and tools.cursor is some(cell) { press.begin(spot_of(cell), :key) }
  } else {
    return false
  }

  event.prevent_default()
  true
}

// Moves the cursor by one cell, from the middle of the map if it's nowhere yet.
fn step(heading: Heading, paints: Bool) {
  from: Cell = tools.cursor else (rows / 2 * columns + columns / 2)
  to = cell_at(column_of(from) + heading.dx, row_of(from) + heading.dy) else from
  tools.point_at(to)
  if paints { press.paint_line(spot_of(from), spot_of(to)) }
}
