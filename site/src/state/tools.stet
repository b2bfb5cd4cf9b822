// The tool in the commission's hand, and where it's pointing.
import ../rules/brush { Brush }
import ../rules/grid { Cell }
import ./proposal

pub type Tool = aldory | brevia | hand_over | restore | pan

pub var tool = Tool.aldory
pub var is_wide = false
pub var cursor: Cell? = none

// Hand over and Move aren't brushes.
pub live brush: Brush? = match @tool {
  :aldory => Brush { paint: :country(:aldory), is_wide: @is_wide }
  :brevia => Brush { paint: :country(:brevia), is_wide: @is_wide }
  :restore => Brush { paint: :old_owner, is_wide: @is_wide }
  :hand_over | :pan => none
}

// The cells that a press would reach.
pub live reach = if @cursor is some(cursor) { reach_from(cursor) } else { [] }

fn reach_from(cell: Cell) -> List<Cell> {
  if @tool == :hand_over { return proposal.survey.pieces.cells_with(cell) }
  @brush?.footprint(cell) else []
}

pub fn choose(chosen: Tool) { @tool = chosen }
pub fn toggle_width() { @is_wide = not @is_wide }
pub fn point_at(cell: Cell?) { @cursor = cell }
