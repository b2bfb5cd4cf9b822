// The proposal that's on the table, and its history.
import router
import extra/undo
import widgets/dialog
import ../atlas/appraisal { Appraisal }
import ../atlas/atlas { Frontier }
import ../rules/brush { Brush }
import ../rules/grid { Cell, Spot, spot_of }
import ../rules/territory { Territory }
import ./saved_proposals

// A stroke paints its own copy of the proposal, so it can be kept or dropped as a whole. Hand over
// makes one that has no brush.
data Stroke { brush: Brush?, last: Spot, owners: Territory }

var stroke: Stroke? = none
var histories = Frontier.all.map(_ => undo.History<Territory>.new())

pub live frontier = Frontier.from_name(router.query("sheet") else "") else :merrow
pub live sheet = @frontier.sheet()

live settled: Territory = saved_proposals.load(@frontier)

pub live owners: Territory = @stroke?.owners else @settled
pub live appraisal = Appraisal(@sheet, @owners)
pub live survey = @appraisal.survey
pub live cut_off = @appraisal.cut_off
pub live census = @sheet.census()
pub live accounts = @appraisal.accounts
pub live findings = @appraisal.findings
pub live is_agreed = @findings.all(it => it.is_met())
pub live is_changed = @owners != @sheet.old_owners
pub live can_undo = @histories[Int(@frontier)].can_undo()
pub live can_redo = @histories[Int(@frontier)].can_redo()

pub fn begin_stroke(chosen: Brush, at: Spot) {
  @stroke = Stroke { brush: chosen, last: at, owners: @settled }
  extend_stroke(at)
}

pub fn extend_stroke(to: Spot) {
  old_owners = @sheet.old_owners
  if edit @stroke is some(stroke) and stroke.brush is some(held) {
    held.drag(edit stroke.owners, old_owners, stroke.last, to)
    stroke.last = to
  }
}

pub fn end_stroke() { propose(@owners) }
pub fn cancel_stroke() { @stroke = none }

pub fn begin_hand_over(member: Cell) {
  handed = brush.hand_over(@survey.pieces, member)
  @stroke = Stroke { brush: none, last: spot_of(member), owners: handed }
}

pub action start_over() {
  skip if running

  is_sure = await dialog.confirm(
    "Start over from the old border?",
    detail: "That clears your proposal for this sheet. Undo brings it back, until you leave or reload the page.",
    accept: "Clear it",
    decline: "Keep it",
    is_destructive: true,
  )
  if is_sure { propose(@sheet.old_owners) }
}

// Makes one step that can be undone, unless nothing would change.
pub fn propose(take next: Territory) {
  cancel_stroke()
  if next == @settled { return }
  @histories[Int(@frontier)].record(@settled)
  saved_proposals.save(@frontier, next)
}

// In the middle of a stroke, this takes back just the stroke.
pub fn step_back() {
  if @stroke is not none { return cancel_stroke() }
  var next: Territory = copy @settled
  if @histories[Int(@frontier)].undo(edit next) { saved_proposals.save(@frontier, next) }
}

pub fn step_forward() {
  if @stroke is not none { return }
  var next: Territory = copy @settled
  if @histories[Int(@frontier)].redo(edit next) { saved_proposals.save(@frontier, next) }
}

pub fn forget_steps(on: Frontier) {
  @histories[Int(on)].clear()
  if on == @frontier { cancel_stroke() }
}

// A stroke belongs to the sheet that it began on.
task drop_stroke {
  restart on @frontier

  cancel_stroke()
}
