// The proposal that's on the table, and its history.
import router
import extra/undo
import widgets/dialog
import ../atlas/appraisal { Appraisal }
import ../atlas/atlas { Frontier }
import ../rules/territory { Territory }
import ./press
import ./saved_proposals

var histories = Frontier.all.map(_ => undo.History<Territory>.new())

pub live frontier = Frontier.from_name(router.query("sheet") else "") else :merrow
pub live sheet = @frontier.sheet()

// This leaves out a press that's still held.
pub live settled: Territory = saved_proposals.load(@frontier)

pub live owners: Territory = press.owners else @settled
pub live appraisal = Appraisal(@sheet, @owners)
pub live survey = @appraisal.survey
pub live cut_off = @appraisal.cut_off
pub live census = @sheet.census()
pub live accounts = @appraisal.accounts
pub live findings = @appraisal.findings
pub live is_agreed = @findings.all(it => it.is_met())
pub live is_changed = @owners != @sheet.old_owners
pub live can_undo = @histories[Int(@frontier)].can_undo()
pub live can_redo = @histories[Int(@frontier)].can_redo()

pub action start_over() {
  skip if running

  is_sure = await dialog.confirm(
    "Start over from the old border?",
    detail: "That clears your proposal for this sheet. Undo brings it back, until you leave or reload the page.",
    accept: "Clear it",
    decline: "Keep it",
    is_destructive: true,
  )
  if is_sure { propose(@sheet.old_owners) }
}

// Makes one step that can be undone, unless nothing would change.
pub fn propose(take next: Territory) {
  press.drop()
  if next == @settled { return }
  @histories[Int(@frontier)].record(@settled)
  saved_proposals.save(@frontier, next)
}

// While a press is held, this takes back just that.
pub fn step_back() {
  if press.owners is not none { return press.drop() }
  var next: Territory = copy @settled
  if @histories[Int(@frontier)].undo(edit next) { saved_proposals.save(@frontier, next) }
}

pub fn step_forward() {
  if press.owners is not none { return }
  var next: Territory = copy @settled
  if @histories[Int(@frontier)].redo(edit next) { saved_proposals.save(@frontier, next) }
}

pub fn forget_steps(on: Frontier) {
  @histories[Int(on)].clear()
  if on == @frontier { press.drop() }
}
