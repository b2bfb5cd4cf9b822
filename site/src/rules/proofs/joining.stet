// Why two cells have the same head just when they're joined. If they have, the way from one to the
// other goes back to that head and out again. If they're joined, no step between them changes
// heads.
part of regions

spec fn stays_in_country(owners: Territory, trail: Trail, from: Cell) -> Bool {
  every cell in trail.cells { owners[cell] == owners[from] }
}

proof fn joins_itself(joining: Joining, owners: Territory, cell: Cell) {
  claim are_joined(joining, owners, cell, cell)

  prove Trail { cells: [cell] }.leads(joining, cell, cell)
}

proof fn joins_a_neighbor(joining: Joining, owners: Territory, from: Cell, to: Cell, next: Cell) {
  require are_joined(joining, owners, from, to)
    and joining.links(to, next)
    and owners[next] == owners[from]
  claim are_joined(joining, owners, from, next)

  prove every trail: Trail {
    if trail.leads(joining, from, to) and stays_in_country(owners, trail, from) {
      are_joined(joining, owners, from, next)
    }
  } by {
    prove Trail { cells: trail.cells + [next] }.leads(joining, from, next)
  }
}

proof fn joins_by_way_of(joining: Joining, owners: Territory, head: Cell, a: Cell, b: Cell) {
  require are_joined(joining, owners, head, a) and are_joined(joining, owners, head, b)
  claim are_joined(joining, owners, a, b)

  prove every back: Trail {
    every out: Trail {
      if back.leads(joining, head, a)
          and stays_in_country(owners, back, head)
          and out.leads(joining, head, b)
          and stays_in_country(owners, out, head) {
        are_joined(joining, owners, a, b)
      }
    }
  } by {
    prove Trail { cells: back.cells.reversed() + out.cells[1..] }.leads(joining, a, b)
  }
}

spec fn neighbors_share_heads(joining: Joining, owners: Territory, heads: [Cell]) -> Bool {
  heads.size == cell_count and every a: Cell {
    every b: Cell {
      if joining.links(a, b) and owners[a] == owners[b] { heads[a] == heads[b] }
    }
  }
}

proof fn trail_keeps_its_head(heads: [Cell], cells: [Cell], last: Int) {
  require heads.size == cell_count and 0 <= last < cells.size
  require every i in 1..cells.size { heads[cells[i - 1]] == heads[cells[i]] }
  decreases last
  claim heads[cells[last]] == heads[cells[0]]

  if last > 0 { trail_keeps_its_head(heads, cells, last - 1) }
}

pub proof fn joined_cells_share_heads(joining: Joining, owners: Territory, heads: [Cell]) {
  require neighbors_share_heads(joining, owners, heads)
  claim every a: Cell {
    every b: Cell {
      if are_joined(joining, owners, a, b) { heads[a] == heads[b] }
    }
  }

  prove every a: Cell {
    every b: Cell {
      every trail: Trail {
        if trail.leads(joining, a, b) and stays_in_country(owners, trail, a) {
          heads[a] == heads[b]
        }
      }
    }
  } by {
    trail_keeps_its_head(heads, trail.cells, trail.cells.size - 1)
  }
}

proof fn heads_match_joins(joining: Joining, owners: Territory, heads: [Cell]) {
  require neighbors_share_heads(joining, owners, heads)
  require every cell: Cell { are_joined(joining, owners, heads[cell], cell) }
  claim every a: Cell {
    every b: Cell { (heads[a] == heads[b]) == are_joined(joining, owners, a, b) }
  }

  prove every a: Cell {
    every b: Cell {
      if heads[a] == heads[b] { are_joined(joining, owners, a, b) }
    }
  } by {
    joins_by_way_of(joining, owners, heads[a], a, b)
  }

  joined_cells_share_heads(joining, owners, heads)
}
