// The tracts from the proposal to the offer.
import extra/data_table/grid
import ../state/offer

pub view TractTable() {
  live cursor = grid.cursor(offer.table, can_edit: (_, _) => false)

  <grid.Grid class="tracts" table={offer.table} cursor={@cursor} label="Tracts">
    view cell(line, field) {
      if field == "name" {
        <span class="tract of-{line.to.name}">
          <b>{line.name}</b><small>"to {line.to.title}"</small>
        </span>
      } else {
        {offer.table.cell_text(line, field)}
      }
    }
  </grid.Grid>
}
