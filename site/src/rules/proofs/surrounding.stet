// Why the piece just north of an enclave's head surrounds it. Call the border between those two
// pieces the fence, and say that a cell is inside if the fence is crossed an odd number of times on
// the way north from it. The enclave is inside, the rim isn't, and only a step over the fence
// changes sides.
part of enclaves

spec fn crosses(pieces: Pieces, fence: Enclave, a: Cell, b: Cell) -> Bool {
  (here, there) = (pieces.heads[a], pieces.heads[b])
  (here == fence.head and there == fence.host) or (here == fence.host and there == fence.head)
}

spec fn is_inside(pieces: Pieces, fence: Enclave, cell: Cell) -> Bool {
  decreases cell

  if cell < columns { return false }
  is_inside(pieces, fence, cell - columns) != crosses(pieces, fence, cell - columns, cell)
}

spec fn is_fence(pieces: Pieces, fence: Enclave) -> Bool {
  is_enclave(pieces, fence.head)
    and fence.head >= columns
    and fence.host == pieces.heads[fence.head - columns]
}

spec fn changes_sides_at_fence(pieces: Pieces, fence: Enclave, a: Cell, b: Cell) -> Bool {
  (is_inside(pieces, fence, a) != is_inside(pieces, fence, b)) == crosses(pieces, fence, a, b)
}

// Of three cells that all touch, two are in one piece, so a fence can't come to an end among them.
proof fn fence_has_no_end(pieces: Pieces, fence: Enclave, a: Cell, b: Cell, c: Cell) {
  require is_fence(pieces, fence) and touch(a, b) and touch(b, c) and touch(a, c)
  claim (crosses(pieces, fence, a, b) != crosses(pieces, fence, b, c))
    == crosses(pieces, fence, a, c)
}

proof fn step_east(pieces: Pieces, fence: Enclave, cell: Cell) {
  require is_fence(pieces, fence) and column_of(cell) < columns - 1
  decreases cell
  claim changes_sides_at_fence(pieces, fence, cell, cell + 1)

  if cell >= columns {
    north = cell - columns
    step_east(pieces, fence, north)

    // If the fence enters the triangle below that step, it leaves by another side.
    fence_has_no_end(pieces, fence, north, north + 1, cell + 1)

    // The same goes for the triangle above this step, which shares a side with that one.
    fence_has_no_end(pieces, fence, north, cell, cell + 1)
  }
}

proof fn any_step(pieces: Pieces, fence: Enclave, a: Cell, b: Cell) {
  require is_fence(pieces, fence) and touch(a, b)
  claim changes_sides_at_fence(pieces, fence, a, b)

  (first, second) = (min(a, b), max(a, b))
  if second != first + columns { step_east(pieces, fence, first) }
}

proof fn rim_is_outside(pieces: Pieces, fence: Enclave, cell: Cell) {
  require is_fence(pieces, fence) and is_on_rim(cell)
  decreases cell
  claim not is_inside(pieces, fence, cell)

  if row_of(cell) == rows - 1 and column_of(cell) > 0 {
    rim_is_outside(pieces, fence, cell - 1)
    step_east(pieces, fence, cell - 1)
  } else if cell >= columns {
    rim_is_outside(pieces, fence, cell - columns)
  }
}

proof fn earlier_cell_is_outside(pieces: Pieces, fence: Enclave, cell: Cell) {
  require cell < fence.head
  decreases cell
  claim not is_inside(pieces, fence, cell)

  if cell >= columns { earlier_cell_is_outside(pieces, fence, cell - columns) }
}

// A trail that never crosses the fence stays on one side of it.
proof fn trail_keeps_its_side(pieces: Pieces, fence: Enclave, cells: [Cell], last: Int) {
  require 0 <= last < cells.size and is_fence(pieces, fence)
  require every i in 1..cells.size {
    touch(cells[i - 1], cells[i]) and not crosses(pieces, fence, cells[i - 1], cells[i])
  }

  decreases last
  claim is_inside(pieces, fence, cells[last]) == is_inside(pieces, fence, cells[0])

  if last > 0 {
    trail_keeps_its_side(pieces, fence, cells, last - 1)
    any_step(pieces, fence, cells[last - 1], cells[last])
  }
}

proof fn enclave_is_inside(pieces: Pieces, fence: Enclave, cell: Cell) {
  require is_fence(pieces, fence) and pieces.heads[cell] == fence.head
  claim is_inside(pieces, fence, cell)

  earlier_cell_is_outside(pieces, fence, fence.head - columns)
  prove every trail: Trail {
    if trail.leads(:by_touch, fence.head, cell)
        and (every it in trail.cells { pieces.owners[it] == pieces.owners[fence.head] }) {
      is_inside(pieces, fence, cell)
    }
  } by {
    trail_keeps_its_side(pieces, fence, trail.cells, trail.cells.size - 1)
  }
}

proof fn way_out_meets_host(pieces: Pieces, fence: Enclave, trail: Trail) {
  require is_fence(pieces, fence) and is_way_out(pieces, fence.head, trail)
  claim any cell in trail.cells { pieces.heads[cell] == fence.host }

  last = trail.cells.size - 1
  if every cell in trail.cells { pieces.heads[cell] != fence.host } {
    enclave_is_inside(pieces, fence, trail.cells[0])
    rim_is_outside(pieces, fence, trail.cells[last])
    trail_keeps_its_side(pieces, fence, trail.cells, last)
  }
}

proof fn piece_to_the_north_surrounds(pieces: Pieces, head: Cell) {
  require is_enclave(pieces, head)
  claim head >= columns and surrounds(pieces, pieces.heads[head - columns], head)

  fence = Enclave { head, host: pieces.heads[head - columns] }
  prove every trail: Trail {
    if is_way_out(pieces, head, trail) {
      any cell in trail.cells { pieces.heads[cell] == fence.host }
    }
  } by {
    way_out_meets_host(pieces, fence, trail)
  }
}
