// A piece is a stretch of one country's land, whose cells are joined wherever they touch.
import ./grid { Cell, cell_count }
import ./regions { are_joined, touch }
import ./territory { Territory }

// A piece is known by its head, which is its first cell in reading order. `heads` has the head of
// each cell's piece.
pub type Pieces { pub readonly owners: Territory, pub readonly heads: List<Cell> }
  claim @heads.size == cell_count
  claim every cell: Cell {
    @heads[cell] <= cell and @heads[@heads[cell]] == @heads[cell]
  }
  claim every cell: Cell { @owners[@heads[cell]] == @owners[cell] }
  // No two pieces are taken for one.
  claim every cell: Cell { are_joined(:by_touch, @owners, @heads[cell], cell) }
  // No piece is taken for two.
  claim every a: Cell {
    every b: Cell {
      if touch(a, b) and @owners[a] == @owners[b] { @heads[a] == @heads[b] }
    }
  }

pub fn Pieces.new(owners: Territory) -> Pieces {
  claim result.owners == owners

  Pieces { owners, heads: regions.find_heads(:by_touch, owners) }
}

// All the cells of the piece that this cell is in.
pub fn Pieces.cells_with(self, member: Cell) -> List<Cell> {
  grid.all_cells().filter(cell => @heads[cell] == @heads[member])
}
