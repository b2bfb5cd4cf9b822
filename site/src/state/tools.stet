// The tool in the commission's hand, and where it's pointing.
import ../rules/brush { Brush }
import ../rules/edges { Heading }
import ../rules/grid { Cell, Spot, cell_at, column_of, columns, row_of, rows, spot_of }
import ./proposal

pub type Tool = aldory | brevia | hand_over | restore | pan

pub var tool = Tool.aldory
pub var is_wide = false
pub var cursor: Cell? = none

live held_brush: Brush? = match @tool {
  :aldory => Brush { paint: :country(:aldory), is_wide: @is_wide }
  :brevia => Brush { paint: :country(:brevia), is_wide: @is_wide }
  :restore => Brush { paint: :old_owner, is_wide: @is_wide }
  :hand_over | :pan => none
}

// The cells that a press would reach.
pub live reach = if @cursor is some(cursor) { reach_from(cursor) } else { [] }

fn reach_from(cell: Cell) -> List<Cell> {
  if @tool == :hand_over { return proposal.survey.pieces.cells_with(cell) }
  @held_brush?.footprint(cell) else []
}

pub fn choose(chosen: Tool) { @tool = chosen }
pub fn toggle_width() { @is_wide = not @is_wide }
pub fn point_at(cell: Cell?) { @cursor = cell }

pub fn press(at: Spot) {
  if @held_brush is some(held) { proposal.begin_stroke(held, at) }
  if @tool == :hand_over and at.cell() is some(cell) { proposal.begin_hand_over(cell) }
}

pub fn use_at_cursor() {
  press(spot_of(@cursor else return))
  proposal.end_stroke()
}

// Moves the cursor by one cell, from the middle of the map if it's nowhere yet.
pub fn step(heading: Heading, paints: Bool) {
  from: Cell = @cursor else (rows / 2 * columns + columns / 2)
  to = cell_at(column_of(from) + heading.dx, row_of(from) + heading.dy) else from
  @cursor = to
  if paints and @held_brush is some(held) {
    proposal.begin_stroke(held, spot_of(from))
    proposal.extend_stroke(spot_of(to))
    proposal.end_stroke()
  }
}
