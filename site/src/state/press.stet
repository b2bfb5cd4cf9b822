// What a press does with the tool in hand. It paints its own copy of the proposal, so that it can
// be kept or dropped as a whole.
import ../rules/brush { Brush }
import ../rules/grid { Spot }
import ../rules/territory { Territory }
import ./history
import ./proposal
import ./tools { Tool }

pub type Presser = mouse | finger | key

// Any other press is held until `keep` or `drop`. Even a finger's Hand over is, since it may be
// half of a pinch.
table is_kept_at_once(presser: Presser, tool: Tool) -> Bool {
  :key   | _          => true
  :mouse | :hand_over => true
  _      | _          => false
}

data Stroke { brush: Brush, last: Spot, owners: Territory }
type Work = stroke(Stroke) | hand_over(Territory)

var held: Work? = none

// The painting that a press has made, for as long as it's held.
pub live owners: Territory? = match @held {
  some(:stroke(stroke)) => stroke.owners
  some(:hand_over(handed)) => handed
  none => none
}

pub fn begin(at: Spot, presser: Presser) {
  if tools.brush is some(chosen) { begin_stroke(chosen, at) }
  if tools.tool == :hand_over and at.cell() is some(cell) {
    @held = :hand_over(brush.hand_over(proposal.survey.pieces, cell))
  }

  if is_kept_at_once(presser, tools.tool) { keep() }
}

fn begin_stroke(chosen: Brush, at: Spot) {
  @held = :stroke(Stroke { brush: chosen, last: at, owners: proposal.settled })
  slide(at)
}

// Only a brush paints as it goes.
pub fn slide(to: Spot) {
  old_owners = proposal.sheet.old_owners
  if edit @held is some(:stroke(stroke)) {
    stroke.brush.drag(edit stroke.owners, old_owners, stroke.last, to)
    stroke.last = to
  }
}

// Makes a whole stroke, if the tool is a brush.
pub fn paint_line(from: Spot, to: Spot) {
  begin_stroke(tools.brush else return, from)
  slide(to)
  keep()
}

pub fn keep() { history.propose(proposal.owners) }
pub fn drop() { @held = none }

// A press belongs to the sheet that it began on.
task drop_on_turning_sheet {
  restart on proposal.frontier

  drop()
}
