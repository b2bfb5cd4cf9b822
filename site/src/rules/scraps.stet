// A scrap is a patch that doesn't lead home, and isn't an enclave or part of one.
import ./enclaves { heads_on_rim, is_enclave }
import ./grid { Cell, all_cells, cell_count, is_on_rim }
import ./pieces { Pieces }
import ./regions { are_joined }
import ./territory { Territory }

// `head` is the first of its cells in reading order.
pub data Scrap { head: Cell, cells: List<Cell> }

// The land beyond the frame isn't being exchanged, so a country only goes on where it did before.
pub spec fn can_walk_home(old_owners: Territory, owners: Territory, from: Cell) -> Bool {
  any to: Cell {
    is_on_rim(to) and old_owners[to] == owners[to] and are_joined(:by_sides, owners, from, to)
  }
}

spec fn is_in_scrap(old_owners: Territory, pieces: Pieces, cell: Cell) -> Bool {
  not can_walk_home(old_owners, pieces.owners, cell) and not is_enclave(pieces, pieces.heads[cell])
}

spec fn is_whole_patch(owners: Territory, scrap: Scrap) -> Bool {
  scrap.cells == all_cells().filter(cell => are_joined(:by_sides, owners, scrap.head, cell))
    and every cell in scrap.cells { scrap.head <= cell }
}

pub fn find(old_owners: Territory, pieces: Pieces) -> List<Scrap> {
  claim never panics
  claim terminates

  // Every scrap is listed, once, and nothing else is.
  claim every cell: Cell {
    result.count(it => it.cells.has(cell)) == Int(is_in_scrap(old_owners, pieces, cell))
  }

  claim every scrap in result { is_whole_patch(pieces.owners, scrap) }
  claim every i in 1..result.size { result[i - 1].head < result[i].head }

  patches = regions.find_heads(:by_sides, pieces.owners)
  homeward = heads_leading_home(old_owners, pieces.owners, patches)
  outer = heads_on_rim(pieces)
  proof regions.joined_cells_share_heads(:by_sides, pieces.owners, pieces.heads)
  prove every cell: Cell {
    outer.has(pieces.heads[patches[cell]]) != is_enclave(pieces, pieces.heads[cell])
  }

  var found = List<Scrap>()
  for head in 0..cell_count {
    invariant every cell: Cell {
      found.count(it => it.cells.has(cell))
        == Int(patches[cell] < head and is_in_scrap(old_owners, pieces, cell))
    }

    if patches[head] == head and not homeward.has(head) and outer.has(pieces.heads[head]) {
      found.push(Scrap { head, cells: all_cells().filter(cell => patches[cell] == head) })
    }
  }

  found
}

fn heads_leading_home(old_owners: Territory, owners: Territory, patches: [Cell]) -> Set<Cell> {
  proved require patches.size == cell_count
  proved require every a: Cell {
    every b: Cell {
      (patches[a] == patches[b]) == are_joined(:by_sides, owners, a, b)
    }
  }

  claim every cell: Cell {
    result.has(patches[cell]) == can_walk_home(old_owners, owners, cell)
  }

  var heads = Set<Cell>()
  for cell in 0..cell_count {
    invariant every head: Cell {
      heads.has(head) == any to in 0..cell {
        is_on_rim(to) and old_owners[to] == owners[to] and patches[to] == head
      }
    }

    if is_on_rim(cell) and owners[cell] == old_owners[cell] { heads.add(patches[cell]) }
  }

  heads
}
