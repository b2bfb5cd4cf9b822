// The ways in which the commission can change a proposal.
import ./grid { Cell, Spot, cell_at, column_of, row_of }
import ./pieces { Pieces }
import ./territory { Country, Territory }

pub type Paint = country(Country) | old_owner

// A wide brush covers three cells by three.
pub data Brush { paint: Paint, is_wide: Bool }

pub fn Brush.footprint(self, middle: Cell) -> List<Cell> {
  reach = Int(@is_wide)
  var cells = List<Cell>()
  for down in -reach..=reach {
    for across in -reach..=reach {
      if cell_at(column_of(middle) + across, row_of(middle) + down) is some(cell) {
        cells.push(cell)
      }
    }
  }

  cells
}

pub fn Brush.drag(self, edit owners: Territory, old_owners: Territory, from: Spot, to: Spot) {
  for cell in from.line_to(to).flat_map(middle => @footprint(middle)) {
    owners[cell] = match @paint {
      :country(country) => country
      :old_owner => old_owners[cell]
    }
  }
}

// Gives the whole piece that this cell is in to the other country.
pub fn hand_over(pieces: Pieces, member: Cell) -> Territory {
  claim every cell: Cell {
    (result[cell] != pieces.owners[cell]) == (pieces.heads[cell] == pieces.heads[member])
  }

  List.filled_by(grid.cell_count, cell => {
    owner = pieces.owners[cell]
    if pieces.heads[cell] == pieces.heads[member] { owner.other() } else { owner }
  })
}
