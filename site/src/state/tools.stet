// The tool in the commission's hand, and where it's pointing.
import ../rules/brush { Brush }
import ../rules/grid { Cell }
import ./proposal { Spot }

pub type Tool = aldory | brevia | hand_over | restore

pub var tool = Tool.aldory
pub var is_wide = false
pub var cursor: Cell? = none

live held_brush: Brush? = match @tool {
  :aldory => Brush { paint: :country(:aldory), is_wide: @is_wide }
  :brevia => Brush { paint: :country(:brevia), is_wide: @is_wide }
  :restore => Brush { paint: :old_owner, is_wide: @is_wide }
  :hand_over => none
}

// The cells that a press would reach.
pub live reach = if @cursor is some(cursor) { reach_from(cursor) } else { [] }

fn reach_from(cell: Cell) -> List<Cell> {
  if @tool == :hand_over { return proposal.survey.pieces.cells_with(cell) }
  @held_brush?.footprint(cell) else []
}

pub fn choose(chosen: Tool) { @tool = chosen }
pub fn toggle_width() { @is_wide = not @is_wide }
pub fn point_at(cell: Cell?) { @cursor = cell }

pub fn press(at: Spot) {
  if @held_brush is some(held) { proposal.begin_stroke(held, at) }
  if @tool == :hand_over and at.is_on_map { proposal.hand_over(at.cell) }
}
