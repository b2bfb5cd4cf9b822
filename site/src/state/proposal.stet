// The proposal that's on the table, and its history.
import json { Json }
import router
import storage
import extra/undo
import widgets/dialog
import ../atlas/appraisal { Appraisal }
import ../atlas/atlas { Frontier }
import ../rules/brush { Brush }
import ../rules/grid { Cell, Spot, spot_of }
import ../rules/territory { Territory }
import ./recovery

// A stroke paints its own copy of the proposal, so it can be kept or dropped as a whole. Hand over
// makes one that has no brush.
data Stroke { brush: Brush?, last: Spot, owners: Territory }

// Each sheet's proposal is saved under its frontier's name.
data Saved is Json { drawings: Map<Text, Text> = Map(), saved_at: Moment? = none }

var stroke: Stroke? = none
var histories = Frontier.all.map(_ => undo.History<Territory>.new())

// This area outlasts a crash of the browser.
live saved =
  storage.slot("proposals", Saved {}, area: :unsent, on.outside_change: take_outside_change())

// Earlier versions of the page saved here. It's read for any sheet that hasn't been saved since.
live saved_earlier = storage.slot("proposals", Saved {}, on.outside_change: forget_overtaken_work())

// Each sheet's proposal as this tab last knew it, which shows what another tab has changed.
var last_seen = Frontier.all.map(it => saved_proposal(it))

pub live frontier = Frontier.from_name(router.query("sheet") else "") else :merrow
pub live sheet = @frontier.sheet()

live settled: Territory = saved_proposal(@frontier)

pub live owners: Territory = @stroke?.owners else @settled
pub live appraisal = Appraisal(@sheet, @owners)
pub live survey = @appraisal.survey
pub live cut_off = @appraisal.cut_off
pub live census = @sheet.census()
pub live accounts = @appraisal.accounts
pub live findings = @appraisal.findings
pub live is_agreed = @findings.all(it => it.is_met())
pub live is_changed = @owners != @sheet.old_owners
pub live can_undo = @histories[Int(@frontier)].can_undo()
pub live can_redo = @histories[Int(@frontier)].can_redo()

pub fn begin_stroke(chosen: Brush, at: Spot) {
  @stroke = Stroke { brush: chosen, last: at, owners: @settled }
  extend_stroke(at)
}

pub fn extend_stroke(to: Spot) {
  old_owners = @sheet.old_owners
  if edit @stroke is some(stroke) and stroke.brush is some(held) {
    held.drag(edit stroke.owners, old_owners, stroke.last, to)
    stroke.last = to
  }
}

pub fn end_stroke() { propose(@owners) }
pub fn cancel_stroke() { @stroke = none }

pub fn begin_hand_over(member: Cell) {
  handed = brush.hand_over(@survey.pieces, member)
  @stroke = Stroke { brush: none, last: spot_of(member), owners: handed }
}

pub action start_over() {
  skip if running

  is_sure = await dialog.confirm(
    "Start over from the old border?",
    detail: "That clears your proposal for this sheet. Undo brings it back, until you leave or reload the page.",
    accept: "Clear it",
    decline: "Keep it",
    is_destructive: true,
  )
  if is_sure { propose(@sheet.old_owners) }
}

// Makes one step that can be undone, unless nothing would change.
pub fn propose(take next: Territory) {
  cancel_stroke()
  if next == @settled { return }
  @histories[Int(@frontier)].record(@settled)
  save(next)
}

// In the middle of a stroke, this takes back just the stroke.
pub fn step_back() {
  if @stroke is not none { return cancel_stroke() }
  var next: Territory = copy @settled
  if @histories[Int(@frontier)].undo(edit next) { save(next) }
}

pub fn step_forward() {
  if @stroke is not none { return }
  var next: Territory = copy @settled
  if @histories[Int(@frontier)].redo(edit next) { save(next) }
}

fn saved_proposal(of: Frontier) -> Territory {
  drawing =
    @saved.value.drawings.get(of.name) else @saved_earlier.value.drawings.get(of.name) else ""
  territory.read(drawing) else of.sheet().old_owners
}

fn save(next: Territory) {
  @last_seen[Int(@frontier)] = next
  (name, drawing, now) = (@frontier.name, territory.write(next), Clock.now())
  @saved.change(it => {
    it.drawings[name] = copy drawing
    it.saved_at = now
  })
}

fn take_outside_change() {
  forget_overtaken_work()
  if @saved.found is some(arrived) { recovery.note_outside_save(arrived.saved_at) }
}

// Where another tab has changed a sheet, going on from anything older would erase its work.
fn forget_overtaken_work() {
  for other in Frontier.all {
    latest = saved_proposal(other)
    if latest == @last_seen[Int(other)] { continue }
    @last_seen[Int(other)] = latest
    @histories[Int(other)].clear()
    if other == @frontier { cancel_stroke() }
  }
}

// A stroke belongs to the sheet that it began on.
task drop_stroke {
  restart on @frontier

  cancel_stroke()
}
