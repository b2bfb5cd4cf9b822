// The proposal changes in steps, each of which is saved at once and can be undone. Each sheet has
// its own history, which isn't saved.
import extra/undo
import ../atlas/atlas { Frontier }
import ../rules/territory { Territory }
import ./press
import ./proposal
import ./saved_proposals

var histories = Frontier.all.map(_ => undo.History<Territory>.new())

pub live can_undo = @histories[Int(proposal.frontier)].can_undo()
pub live can_redo = @histories[Int(proposal.frontier)].can_redo()

// Makes one step, unless nothing would change.
pub fn propose(take next: Territory) {
  press.drop()
  if next == proposal.settled { return }
  @histories[Int(proposal.frontier)].record(proposal.settled)
  save(next)
}

// While a press is held, this takes back just that.
pub fn step_back() {
  if press.owners is not none { return press.drop() }
  var next: Territory = copy proposal.settled
  if @histories[Int(proposal.frontier)].undo(edit next) { save(next) }
}

pub fn step_forward() {
  if press.owners is not none { return }
  var next: Territory = copy proposal.settled
  if @histories[Int(proposal.frontier)].redo(edit next) { save(next) }
}

fn save(next: Territory) { saved_proposals.save(proposal.frontier, next) }

// Forgets a sheet's steps, and any press that's held on it.
pub fn forget(frontier: Frontier) {
  @histories[Int(frontier)].clear()
  if frontier == proposal.frontier { press.drop() }
}
