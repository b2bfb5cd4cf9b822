// Why each loop goes round an enclave, and starts at its head. Say that a cell is inside a loop if
// the loop is crossed an odd number of times on the way north from it. A piece is all inside or all
// outside. The cell where the loop starts is inside, but no earlier one is, and none on the rim.
part of walk

spec fn is_inside(line: Section, cell: Cell) -> Bool {
  decreases cell

  if cell < columns { return false }
  is_inside(line, cell - columns) != line.walks(:north_of(cell))
}

spec fn is_whole_loop(owners: Territory, line: Section) -> Bool {
  line.is_whole(owners) and line.is_loop()
}

spec fn first_cell(line: Section) -> Cell {
  require not line.start().is_on_frame()

  line.start().y * columns + line.start().x
}

// A line that comes to the north-west corner of this cell leaves it again, and never passes between
// two cells that are joined there.
proof fn passes_corner(owners: Territory, line: Section, cell: Cell) {
  require line.is_whole(owners) and column_of(cell) > 0 and row_of(cell) > 0

  spec north = line.walks(:west_of(cell - columns))
  spec east = line.walks(:north_of(cell))
  claim (north == east) == (line.walks(:north_of(cell - 1)) == line.walks(:west_of(cell)))
  claim if owners[cell] == owners[cell - columns - 1] { north == east }

  corner = Corner { x: column_of(cell), y: row_of(cell) }
  walks_partner(owners, line, corner, :west_of(cell - columns))  // This one runs north.
  walks_partner(owners, line, corner, :north_of(cell))  // This one runs east from the corner.
  walks_partner(owners, line, corner, :north_of(cell - 1))  // This one runs west from the corner.
  walks_partner(owners, line, corner, :west_of(cell))  // That's all four of the corner's edges.
}

proof fn walks_partner(owners: Territory, line: Section, corner: Corner, edge: Edge) {
  require line.is_whole(owners) and not corner.is_on_frame()
  require tail(owners, edge) == corner or tip(owners, edge) == corner
  claim line.walks(edge) == (is_border(owners, edge) and line.walks(partner(owners, corner, edge)))

  // Its partner either follows it or comes before it.
  if is_border(owners, edge) {
    if tip(owners, edge) == corner {
      border_goes_on(owners, edge, corner)
    } else {
      border_comes_in(owners, edge, corner)
    }
  }
}

proof fn step_west(owners: Territory, line: Section, cell: Cell) {
  require is_whole_loop(owners, line) and column_of(cell) > 0
  decreases cell
  claim (is_inside(line, cell) != is_inside(line, cell - 1)) == line.walks(:west_of(cell))

  if cell >= columns {
    step_west(owners, line, cell - columns)
    passes_corner(owners, line, cell)
  }
}

proof fn step_at_home(owners: Territory, line: Section, a: Cell, b: Cell) {
  require is_whole_loop(owners, line) and touch(a, b) and owners[a] == owners[b]
  claim is_inside(line, a) == is_inside(line, b)

  (first, second) = (min(a, b), max(a, b))
  if second != first + columns { step_west(owners, line, first + 1) }
  if second == first + columns + 1 { passes_corner(owners, line, second) }
}

proof fn trail_at_home(owners: Territory, line: Section, cells: [Cell], last: Int) {
  require 0 <= last < cells.size and is_whole_loop(owners, line)
  require every i in 1..cells.size {
    touch(cells[i - 1], cells[i]) and owners[cells[i - 1]] == owners[cells[i]]
  }

  decreases last
  claim is_inside(line, cells[last]) == is_inside(line, cells[0])

  if last > 0 {
    trail_at_home(owners, line, cells, last - 1)
    step_at_home(owners, line, cells[last - 1], cells[last])
  }
}

proof fn piece_is_on_one_side(found: Pieces, line: Section, cell: Cell) {
  require is_whole_loop(found.owners, line)
  claim is_inside(line, cell) == is_inside(line, found.heads[cell])

  head = found.heads[cell]
  prove every trail: Trail {
    if trail.leads(:by_touch, head, cell)
        and (every it in trail.cells { found.owners[it] == found.owners[head] }) {
      is_inside(line, cell) == is_inside(line, head)
    }
  } by {
    trail_at_home(found.owners, line, trail.cells, trail.cells.size - 1)
  }
}

proof fn rim_is_outside(owners: Territory, line: Section, cell: Cell) {
  require is_whole_loop(owners, line) and is_on_rim(cell)
  decreases cell
  claim not is_inside(line, cell)

  if row_of(cell) == rows - 1 and column_of(cell) > 0 {
    rim_is_outside(owners, line, cell - 1)
    step_west(owners, line, cell)
  } else if cell >= columns {
    rim_is_outside(owners, line, cell - columns)
  }
}

proof fn earlier_cell_is_outside(owners: Territory, line: Section, cell: Cell) {
  require is_whole_loop(owners, line) and cell < first_cell(line)
  decreases cell
  claim not is_inside(line, cell)

  if cell >= columns { earlier_cell_is_outside(owners, line, cell - columns) }
}

proof fn loop_starts_at_a_head(found: Pieces, line: Section) {
  require is_whole_loop(found.owners, line)
  claim is_enclave(found, first_cell(line)) and line.walks(:north_of(first_cell(line)))

  head = first_cell(line)
  leg_has_ends(found.owners, line.legs[0])  // The first leg has a first edge, which the loop walks.
  prove line.walks(line.legs[0].first_edge())
  passes_corner(found.owners, line, head)

  // The cell to the north is outside, and the loop runs between the two.
  earlier_cell_is_outside(found.owners, line, head - columns)

  // This cell is inside, so all of its piece is.
  prove is_inside(line, head)
  piece_is_on_one_side(found, line, head)
  if found.heads[head] < head {
    earlier_cell_is_outside(found.owners, line, found.heads[head])
  }

  prove every cell: Cell {
    if is_on_rim(cell) { found.heads[cell] != head }
  } by {
    rim_is_outside(found.owners, line, cell)
  }
}

proof fn follower_parts_the_same_pieces(found: Pieces, edge: Edge, next: Edge, pair: Enclave) {
  require follows(found.owners, edge, next)
  claim parts(found, edge, pair) == parts(found, next, pair)

  corner = tip(found.owners, edge)
  cell = corner.y * columns + corner.x
  (west, north, north_west) = (cell - 1, cell - columns, cell - columns - 1)
  prove touch(cell, west) and touch(cell, north) and touch(cell, north_west)
}

proof fn leg_parts_the_same_pieces(found: Pieces, leg: Leg, edge: Edge, pair: Enclave) {
  require has_aldory_on_left(found.owners, leg) and runs_along(leg.from, leg.to, edge)
  decreases (tail(found.owners, edge).x - leg.from.x).abs()
    + (tail(found.owners, edge).y - leg.from.y).abs()
  claim parts(found, edge, pair) == parts(found, leg.first_edge(), pair)

  if edge != leg.first_edge() {
    corner = tail(found.owners, edge)
    behind = edge_beside(corner, -leg.heading.dx, -leg.heading.dy)
    prove runs_along(leg.from, leg.to, behind)

    // A leg goes straight on, so this edge follows the one behind it.
    straight_on_follows(found.owners, behind, edge, corner, leg.heading)

    // The pieces don't change on one step back, and so on to the start of the leg.
    follower_parts_the_same_pieces(found, behind, edge, pair)
    leg_parts_the_same_pieces(found, leg, behind, pair)
  }
}

proof fn legs_part_the_same_pieces(found: Pieces, legs: [Leg], at: Int, edge: Edge, pair: Enclave) {
  require are_linked(found.owners, legs)
    and 0 <= at < legs.size
    and runs_along(legs[at].from, legs[at].to, edge)
  decreases at
  claim parts(found, edge, pair) == parts(found, legs[0].first_edge(), pair)

  leg_parts_the_same_pieces(found, legs[at], edge, pair)
  if at > 0 {
    follower_parts_the_same_pieces(found, legs[at - 1].last_edge(), legs[at].first_edge(), pair)
    legs_part_the_same_pieces(found, legs, at - 1, legs[at - 1].last_edge(), pair)
  }
}

// A line has the same piece on each hand from end to end.
proof fn line_parts_the_same_pieces(found: Pieces, line: Section, pair: Enclave) {
  require line.is_whole(found.owners)
  claim every edge: Edge {
    if line.walks(edge) {
      parts(found, edge, pair) == parts(found, line.legs[0].first_edge(), pair)
    }
  }

  prove every at, leg in line.legs {
    every edge: Edge {
      if runs_along(leg.from, leg.to, edge) {
        parts(found, edge, pair) == parts(found, line.legs[0].first_edge(), pair)
      }
    }
  } by {
    legs_part_the_same_pieces(found, line.legs, at, edge, pair)
  }
}

proof fn loop_goes_round(found: Pieces, line: Section, enclave: Enclave) {
  require is_whole_loop(found.owners, line) and enclave.head == first_cell(line)
  require enclave.host == found.heads[enclave.head - columns]
  claim line.goes_round(found, enclave)

  loop_starts_at_a_head(found, line)
  line_parts_the_same_pieces(found, line, enclave)

  // The enclave is inside and its host is outside, so the loop runs wherever they meet.
  piece_is_on_one_side(found, line, enclave.head - columns)
  prove every edge: Edge {
    if parts(found, edge, enclave) { line.walks(edge) }
  } by {
    piece_is_on_one_side(found, line, cells_beside(edge).0)
    piece_is_on_one_side(found, line, cells_beside(edge).1)
    if edge is :west_of(cell) { step_west(found.owners, line, cell) }
  }
}

// A line that runs beside an enclave can't reach the frame, since the enclave doesn't.
proof fn line_over_a_head_goes_round(found: Pieces, line: Section, enclave: Enclave) {
  require line.is_whole(found.owners) and line.walks(:north_of(enclave.head))
  require is_enclave(found, enclave.head) and enclave.host == found.heads[enclave.head - columns]
  claim line.goes_round(found, enclave)

  line_parts_the_same_pieces(found, line, enclave)
  prove parts(found, :north_of(enclave.head), enclave)
  leg_has_ends(found.owners, line.legs[0])
  prove line.is_loop()
  loop_starts_at_a_head(found, line)
  loop_goes_round(found, line, enclave)
}

pub proof fn loops_match_enclaves(found: Pieces, listed: [Enclave], lines: [Section]) {
  require every line in lines { line.is_whole(found.owners) }
  require every edge: Edge {
    lines.sum(line => times_walked(line.legs, edge)) == Int(is_border(found.owners, edge))
  }

  require every head: Cell {
    listed.count(it => it.head == head) == Int(is_enclave(found, head))
  }

  require every enclave in listed {
    enclave.head >= columns and enclave.host == found.heads[enclave.head - columns]
  }

  claim every line in lines {
    if line.is_loop() {
      any enclave in listed { line.goes_round(found, enclave) }
    }
  } by {
    loop_starts_at_a_head(found, line)

    // Every enclave is listed, so the one with that head is.
    if listed.first_where(it => it.head == first_cell(line)) is some(inner) {
      loop_goes_round(found, line, inner)
    }
  }

  claim every enclave in listed {
    any line in lines { line.goes_round(found, enclave) }
  } by {
    if lines.first_where(it => times_walked(it.legs, :north_of(enclave.head)) > 0) is some(over) {
      line_over_a_head_goes_round(found, over, enclave)
    }
  }
}
