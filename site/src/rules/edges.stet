// The lines between cells, along which a border runs.
import ./grid { Cell, cell_at, cell_count, column_of, columns, row_of, rows }
import ./territory { Territory }

pub type Across = Int where 0 <= it <= columns
pub type Down = Int where 0 <= it <= rows

// A point where cells meet, in kilometers from the north-west corner of the map.
pub data Corner { x: Across, y: Down }

pub fn Corner.is_on_frame(self) -> Bool { @x == 0 or @x == columns or @y == 0 or @y == rows }

pub table Heading | dx: Int | dy: Int {
  north           | 0       | -1
  east            | 1       | 0
  south           | 0       | 1
  west            | -1      | 0
}

pub fn Corner.moved(self, heading: Heading, distance: Int) -> Corner {
  Corner { x: @x + heading.dx * distance, y: @y + heading.dy * distance }
}

// Each edge has just one name.
pub type Edge = north_of(Cell) | west_of(Cell)

fn Edge.cell(self) -> Cell {
  match self {
    :north_of(cell) | :west_of(cell) => cell
  }
}

// The two cells that an edge inside the frame lies between, in reading order.
pub fn Edge.sides(self) -> (Cell, Cell) {
  match self {
    :north_of(cell) => (cell - columns, cell)
    :west_of(cell) => (cell - 1, cell)
  }
}

// Whether the cells on the two sides of an edge have different owners.
pub fn is_border(owners: Territory, edge: Edge) -> Bool {
  match edge {
    :north_of(cell) => row_of(cell) > 0 and owners[cell] != owners[cell - columns]
    :west_of(cell) => column_of(cell) > 0 and owners[cell] != owners[cell - 1]
  }
}

pub fn border_edges(owners: Territory) -> Set<Edge> {
  claim every edge: Edge { result.has(edge) == is_border(owners, edge) }

  var found = Set<Edge>()
  for cell in 0..cell_count {
    invariant every edge: Edge {
      found.has(edge) == (edge.cell() < cell and is_border(owners, edge))
    }

    if is_border(owners, :north_of(cell)) { found.add(:north_of(cell)) }
    if is_border(owners, :west_of(cell)) { found.add(:west_of(cell)) }
  }

  found
}

// The edge that someone at this corner would walk along next.
pub fn Corner.edge_ahead(self, heading: Heading) -> Edge? {
  match heading {
    :north => :west_of(try cell_at(@x, @y - 1))
    :east => :north_of(try cell_at(@x, @y))
    :south => :west_of(try cell_at(@x, @y))
    :west => :north_of(try cell_at(@x - 1, @y))
  }
}

// The border is always walked with Aldory on the left hand.
pub fn Edge.heading(self, owners: Territory) -> Heading {
  match self {
    :north_of(cell) => if owners[cell] == :aldory { :west } else { :east }
    :west_of(cell) => if owners[cell] == :aldory { :south } else { :north }
  }
}

// The end that the edge is walked from.
pub fn Edge.start(self, owners: Territory) -> Corner {
  claim result.edge_ahead(@heading(owners)) == self

  north_west = Corner { x: column_of(@cell()), y: row_of(@cell()) }
  heading = @heading(owners)
  if heading is :east | :south { north_west } else { north_west.moved(heading, -1) }
}
