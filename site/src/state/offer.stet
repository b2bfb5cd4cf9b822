// The other side's offer, which lies on the table beside the proposal.
import fields
import storage
import extra/data_table
import ../rules/grid { Cell }
import ../rules/territory { Country, Territory }
import ../rules/tracts { Tract }
import ../words/places
import ./history
import ./press
import ./proposal
import ./reading
import ./saved { Saved }
import ./saved_proposals

live saved = storage.slot("offers", Saved {}, area: :unsent)

pub live owners: Territory? = @saved.value.get(proposal.frontier)

pub live differences: List<Tract> = if @owners is some(owners) {
  tracts.between(proposal.owners, owners)
} else {
  []
}

pub data Line { head: Cell, name: Text, to: Country, land: Int, farms: Int, residents: Int }
pub Line is fields.Fields

live names = places.tract_names(proposal.sheet, @differences)

live lines = List.filled_by(@differences.size, at => {
  tract = @differences[at]
  Line {
    head: tract.head,
    name: @names[at],
    to: tract.to,
    land: tract.amount(proposal.census, :land),
    farms: tract.amount(proposal.census, :farms),
    residents: tract.amount(proposal.census, :residents),
  }
})

live columns = [
  data_table.column("name", "Tract", sortable: false),
  data_table.column("land", "km²", sortable: false),
  data_table.column("farms", "Farms", sortable: false),
  data_table.column("residents", "Residents", sortable: false),
]

// A table follows its rows even when it isn't drawn, which would slow the brush. It keeps its ticks
// while they're none.
live lines_in_view: List<Line>? = if reading.paper == :offer { @lines } else { none }

// The table holds the ticks. It's kept here, so that they outlast a look at the other papers.
pub live table = data_table.table(
  @lines_in_view,
  line => "{line.head}",
  @columns,
  is_paged: false,
  selectable: true,
)

pub live ticked = @differences.filter(tract => @table.selected.has("{tract.head}"))
pub live with_ticked: Territory = tracts.accept(proposal.owners, @ticked)

pub fn lay_on_table(offered: Territory) {
  frontier = proposal.frontier
  @saved.change(it => it.put(frontier, offered))
}

pub fn put_away() {
  claim never uses saved_proposals.save

  frontier = proposal.frontier
  @saved.change(it => it.remove(frontier))
}

pub fn tick_all() { @table.select_all() }
pub fn tick_none() { @table.clear_selection() }

pub fn accept_ticked() {
  accepted = @with_ticked

  // A press that's still held is a step of its own, so that Undo takes back just the tracts.
  press.keep()
  history.propose(accepted)
}

// After any of these changes, a tract with the same head may be other land.
task forget_ticks {
  restart on proposal.owners, @owners, proposal.frontier

  tick_none()
}

// A tract that was picked may be gone from the next offer.
task forget_picked_tract {
  restart on @owners

  if reading.paper == :offer { reading.show(none) }
}
