// A region is all the cells of one country that are joined to one another. It's called a piece if
// cells join wherever they touch, and a patch if they only join across their sides.
import ./grid { Cell, cell_count, column_of, columns, row_of, rows }
import ./territory { Territory }

part proofs/joining

// Cells touch if they share a side. Where four meet at a corner, the north-west and the south-east
// ones touch too, and the other two don't. If neither pair did, a ring of separate pieces could
// close round an enclave. If both did, the two countries could cross each other.
pub spec fn touch(a: Cell, b: Cell) -> Bool {
  (across, down) = (column_of(b) - column_of(a), row_of(b) - row_of(a))
  -1 <= across <= 1 and -1 <= down <= 1 and across != -down
}

spec fn share_side(a: Cell, b: Cell) -> Bool {
  (column_of(b) - column_of(a)).abs() + (row_of(b) - row_of(a)).abs() == 1
}

pub type Joining = by_touch | by_sides

spec fn Joining.links(self, a: Cell, b: Cell) -> Bool {
  match self {
    :by_touch => touch(a, b)
    :by_sides => share_side(a, b)
  }
}

fn neighbors(joining: Joining, cell: Cell) -> List<Cell> {
  claim every other: Cell { result.has(other) == joining.links(cell, other) }

  (has_west, has_east) = (column_of(cell) > 0, column_of(cell) < columns - 1)
  (has_north, has_south) = (row_of(cell) > 0, row_of(cell) < rows - 1)
  var found = List<Cell>()
  if has_west { found.push(cell - 1) }
  if has_east { found.push(cell + 1) }
  if has_north { found.push(cell - columns) }
  if has_south { found.push(cell + columns) }
  if joining == :by_sides { return found }
  if has_north and has_west { found.push(cell - columns - 1) }
  if has_south and has_east { found.push(cell + columns + 1) }
  found
}

// Any way of going across the map, from each cell to a neighbor.
pub spec data Trail { cells: List<Cell> }

pub spec fn Trail.leads(self, joining: Joining, from: Cell, to: Cell) -> Bool {
  @cells.size > 0
    and @cells[0] == from
    and @cells[@cells.size - 1] == to
    and every i in 1..@cells.size { joining.links(@cells[i - 1], @cells[i]) }
}

// Whether someone can get from one cell to the other without going abroad.
pub spec fn are_joined(joining: Joining, owners: Territory, from: Cell, to: Cell) -> Bool {
  opaque
  any trail: Trail {
    trail.leads(joining, from, to) and every cell in trail.cells { owners[cell] == owners[from] }
  }
}

// A region is known by its head, which is its first cell in reading order. Returns the head of each
// cell's region.
pub fn find_heads(joining: Joining, owners: Territory) -> List<Cell> {
  claim result.size == cell_count
  claim every cell: Cell {
    result[cell] <= cell and result[result[cell]] == result[cell]
  }

  claim every cell: Cell { owners[result[cell]] == owners[cell] }

  // No two regions are taken for one, and no region is taken for two.
  claim every a: Cell {
    every b: Cell {
      (result[a] == result[b]) == are_joined(joining, owners, a, b)
    }
  }

  claim every a: Cell {
    every b: Cell {
      if joining.links(a, b) and owners[a] == owners[b] { result[a] == result[b] }
    }
  }

  var labels: Labels = List.filled(cell_count, none)
  for next in 0..cell_count {
    if labels[next] is none { flood(joining, owners, edit labels, next) }
  }

  heads = labels.map(label => label else panic("every cell has been flooded"))
  proof heads_match_joins(joining, owners, heads)
  heads
}

// The head of each cell that has been reached so far.
type Labels = List<Cell?> where it.size == cell_count

spec fn are_right(joining: Joining, owners: Territory, labels: Labels) -> Bool {
  every cell: Cell {
    if labels[cell] is some(head) {
      head <= cell
        and labels[head] == head
        and owners[head] == owners[cell]
        and are_joined(joining, owners, head, cell)
    }
  }
}

// Each label has spread to its neighbors in the same country, unless its cell is still waiting.
spec fn have_spread(joining: Joining, owners: Territory, labels: Labels, waiting: [Cell]) -> Bool {
  every a: Cell {
    every b: Cell {
      if joining.links(a, b) and owners[a] == owners[b] and labels[a] is not none {
        labels[b] == labels[a] or (labels[b] is none and waiting.has(a))
      }
    }
  }
}

fn flood(joining: Joining, owners: Territory, edit labels: Labels, head: Cell) {
  proved require are_right(joining, owners, labels) and have_spread(joining, owners, labels, [])
  proved require labels[head] is none and every cell in 0..head { labels[cell] is not none }
  claim are_right(joining, owners, labels) and have_spread(joining, owners, labels, [])
  claim every cell in 0..=head { labels[cell] is not none }

  proof joins_itself(joining, owners, head)
  labels[head] = head
  var waiting: List<Cell> = [head]
  while waiting.last() is some(cell) {
    // Each label so far is the head of its cell's region.
    invariant are_right(joining, owners, labels)
    invariant have_spread(joining, owners, labels, waiting)
    invariant every earlier in 0..=head { labels[earlier] is not none }
    invariant every other in waiting { labels[other] == head }
    decreases (labels.count(label => label is none), waiting.size)

    if unreached_neighbor(joining, owners, labels, cell) is some(next) {
      proof joins_a_neighbor(joining, owners, head, cell, next)
      labels[next] = head
      waiting.push(next)
    } else {
      _ = waiting.pop()
    }
  }
}

fn unreached_neighbor(joining: Joining, owners: Territory, labels: Labels, cell: Cell) -> Cell? {
  claim if result is some(next) {
    joining.links(cell, next) and owners[next] == owners[cell] and labels[next] is none
  } else {
    every next: Cell {
      if joining.links(cell, next) and owners[next] == owners[cell] { labels[next] is not none }
    }
  }

  neighbors(joining, cell)
    .first_where(next => owners[next] == owners[cell] and labels[next] is none)
}
