// The tracts from the proposal to the offer.
import extra/data_table/grid
import ../state/offer { Line }
import ../state/reading

pub view TractTable() {
  live cursor =
    grid.cursor(offer.table, can_edit: (_, _) => false, on.open: reading.toggle(:tract(value.head)))

  <grid.Grid class="tracts" table={offer.table} cursor={@cursor} label="Tracts">
    view cell(line, field) {
      if field == "name" { <Name line={line}/> } else { {offer.table.cell_text(line, field)} }
    }
  </grid.Grid>
}

view Name(line: Line) {
  <button
    class="plain choice tract of-{line.to.name}"
    tabindex="-1"
    aria-pressed={reading.spotlight == some(:tract(line.head))}
    on.click={reading.toggle(:tract(line.head))}
  >
    <b>{line.name}</b><small>"to {line.to.title}"</small>
  </button>
}
