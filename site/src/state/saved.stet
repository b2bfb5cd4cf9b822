// The form in which paintings are kept in the browser, whether they're proposals or offers.
import json { Json }
import ../atlas/atlas { Frontier }
import ../rules/territory { Territory }

// Each sheet's painting is saved under its frontier's name. Only proposals are given a date, which
// recovery.stet goes by.
pub data Saved { drawings: Map<Text, Text> = Map(), saved_at: Moment? = none }
pub Saved is Json

pub fn Saved.has(self, frontier: Frontier) -> Bool { @drawings.has(frontier.name) }

// Returns none if the sheet has no painting, or a damaged one.
pub fn Saved.get(self, frontier: Frontier) -> Territory? {
  territory.read(try @drawings.get(frontier.name))
}

pub fn Saved.put(edit self, frontier: Frontier, owners: Territory) {
  @drawings[frontier.name] = territory.write(owners)
}

pub fn Saved.remove(edit self, frontier: Frontier) { _ = @drawings.swap_remove(frontier.name) }
