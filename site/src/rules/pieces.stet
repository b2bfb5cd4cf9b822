// A piece is a stretch of one country's land that can be walked without going abroad.
import ./grid { Cell, cell_count, column_of, columns, row_of, rows }
import ./territory { Territory }

// Cells touch if they share a side. Where four meet at a corner, the north-west and the south-east
// ones touch too, and the other two don't. If neither pair did, a ring of separate pieces could
// close round an enclave. If both did, the two countries could cross each other.
pub spec fn touch(a: Cell, b: Cell) -> Bool {
  (across, down) = (column_of(b) - column_of(a), row_of(b) - row_of(a))
  -1 <= across <= 1 and -1 <= down <= 1 and across != -down
}

fn neighbors(cell: Cell) -> List<Cell> {
  claim every other: Cell { result.has(other) == touch(cell, other) }

  (has_west, has_east) = (column_of(cell) > 0, column_of(cell) < columns - 1)
  (has_north, has_south) = (row_of(cell) > 0, row_of(cell) < rows - 1)
  var found = List<Cell>()
  if has_west { found.push(cell - 1) }
  if has_east { found.push(cell + 1) }
  if has_north { found.push(cell - columns) }
  if has_south { found.push(cell + columns) }
  if has_north and has_west { found.push(cell - columns - 1) }
  if has_south and has_east { found.push(cell + columns + 1) }
  found
}

// Any way of going across the map, from each cell to one that it touches.
pub spec data Trail { cells: List<Cell> }

pub spec fn Trail.leads(self, from: Cell, to: Cell) -> Bool {
  @cells.size > 0
    and @cells[0] == from
    and @cells[@cells.size - 1] == to
    and every i in 1..@cells.size { touch(@cells[i - 1], @cells[i]) }
}

// Whether someone can get from one cell to the other without going abroad.
pub spec fn are_joined(owners: Territory, from: Cell, to: Cell) -> Bool {
  opaque
  any trail: Trail {
    trail.leads(from, to) and every cell in trail.cells { owners[cell] == owners[from] }
  }
}

// A piece is known by its head, which is its first cell in reading order. `heads` has the head of
// each cell's piece.
pub type Pieces { pub readonly owners: Territory, pub readonly heads: List<Cell> }
  claim @heads.size == cell_count
  claim every cell: Cell {
    @heads[cell] <= cell and @heads[@heads[cell]] == @heads[cell]
  }
  claim every cell: Cell { @owners[@heads[cell]] == @owners[cell] }
  // No two pieces are taken for one.
  claim every cell: Cell { are_joined(@owners, @heads[cell], cell) }
  // No piece is taken for two.
  claim every a: Cell {
    every b: Cell {
      if touch(a, b) and @owners[a] == @owners[b] { @heads[a] == @heads[b] }
    }
  }

pub fn Pieces.new(owners: Territory) -> Pieces {
  claim result.owners == owners

  var labels: Labels = List.filled(cell_count, none)
  for next in 0..cell_count {
    if labels[next] is none { flood(owners, edit labels, next) }
  }

  Pieces { owners, heads: labels.map(label => label else panic("every cell has been flooded")) }
}

// All the cells of the piece that this cell is in.
pub fn Pieces.cells_with(self, member: Cell) -> List<Cell> {
  grid.all_cells().filter(cell => @heads[cell] == @heads[member])
}

// The head of each cell that has been reached so far.
type Labels = List<Cell?> where it.size == cell_count

spec fn are_right(owners: Territory, labels: Labels) -> Bool {
  every cell: Cell {
    if labels[cell] is some(head) {
      head <= cell
        and labels[head] == head
        and owners[head] == owners[cell]
        and are_joined(owners, head, cell)
    }
  }
}

// Each label has spread to its neighbors in the same country, unless its cell is still waiting.
spec fn have_spread(owners: Territory, labels: Labels, waiting: [Cell]) -> Bool {
  every a: Cell {
    every b: Cell {
      if touch(a, b) and owners[a] == owners[b] and labels[a] is not none {
        labels[b] == labels[a] or (labels[b] is none and waiting.has(a))
      }
    }
  }
}

fn flood(owners: Territory, edit labels: Labels, head: Cell) {
  proved require are_right(owners, labels) and have_spread(owners, labels, [])
  proved require labels[head] is none and every cell in 0..head { labels[cell] is not none }
  claim are_right(owners, labels) and have_spread(owners, labels, [])
  claim every cell in 0..=head { labels[cell] is not none }

  proof joins_itself(owners, head)
  labels[head] = head
  var waiting: List<Cell> = [head]
  while waiting.last() is some(cell) {
    invariant are_right(owners, labels)
    invariant have_spread(owners, labels, waiting)
    invariant every earlier in 0..=head { labels[earlier] is not none }
    invariant every other in waiting { labels[other] == head }
    decreases (labels.count(label => label is none), waiting.size)

    if unreached_neighbor(owners, labels, cell) is some(next) {
      proof joins_a_neighbor(owners, head, cell, next)
      labels[next] = head
      waiting.push(next)
    } else {
      _ = waiting.pop()
    }
  }
}

fn unreached_neighbor(owners: Territory, labels: Labels, cell: Cell) -> Cell? {
  claim if result is some(next) {
    touch(cell, next) and owners[next] == owners[cell] and labels[next] is none
  } else {
    every next: Cell {
      if touch(cell, next) and owners[next] == owners[cell] { labels[next] is not none }
    }
  }

  neighbors(cell).first_where(next => owners[next] == owners[cell] and labels[next] is none)
}

proof fn joins_itself(owners: Territory, cell: Cell) {
  claim are_joined(owners, cell, cell)

  prove Trail { cells: [cell] }.leads(cell, cell)
}

proof fn joins_a_neighbor(owners: Territory, from: Cell, to: Cell, next: Cell) {
  require are_joined(owners, from, to) and touch(to, next) and owners[next] == owners[from]
  claim are_joined(owners, from, next)

  prove every trail: Trail {
    if trail.leads(from, to) and (every cell in trail.cells { owners[cell] == owners[from] }) {
      are_joined(owners, from, next)
    }
  } by {
    prove Trail { cells: trail.cells + [next] }.leads(from, next)
  }
}
