// An enclave is a piece that's wholly surrounded by the other country. A piece that reaches the rim
// goes on beyond the map, so it isn't one.
import ./grid { Cell, cell_count, column_of, columns, is_on_rim, row_of, rows }
import ./pieces { Pieces }
import ./regions { Trail, are_joined, touch }

part proofs/surrounding

// `head` is the head of the enclave, and `host` is that of the piece that surrounds it.
pub data Enclave { head: Cell, host: Cell }

pub spec fn is_enclave(pieces: Pieces, head: Cell) -> Bool {
  pieces.heads[head] == head and every cell: Cell {
    if is_on_rim(cell) { pieces.heads[cell] != head }
  }
}

// Every way from the enclave to the rim goes through the host.
spec fn surrounds(pieces: Pieces, host: Cell, head: Cell) -> Bool {
  opaque
  every trail: Trail {
    if is_way_out(pieces, head, trail) {
      any cell in trail.cells { pieces.heads[cell] == host }
    }
  }
}

spec fn is_way_out(pieces: Pieces, head: Cell, trail: Trail) -> Bool {
  from = trail.cells.first() else return false
  to = trail.cells.last() else return false
  trail.leads(:by_touch, from, to) and pieces.heads[from] == head and is_on_rim(to)
}

// Of all the pieces that surround a nested enclave, its host is the one that touches it.
pub spec fn has_right_host(pieces: Pieces, enclave: Enclave) -> Bool {
  surrounds(pieces, enclave.host, enclave.head)
    and pieces.owners[enclave.host] != pieces.owners[enclave.head]
    and any cell: Cell {
      pieces.heads[cell] == enclave.host and touch(cell, enclave.head)
    }
}

pub fn find(pieces: Pieces) -> List<Enclave> {
  // Every enclave is listed, once, and nothing else is.
  claim every head: Cell {
    result.count(it => it.head == head) == Int(is_enclave(pieces, head))
  }

  claim every enclave in result { has_right_host(pieces, enclave) }

  // No enclave is inside itself, however many hosts are followed.
  claim every enclave in result { enclave.host < enclave.head }

  // The host is the piece just north of the head.
  claim every enclave in result {
    enclave.head >= columns and enclave.host == pieces.heads[enclave.head - columns]
  }

  outer = heads_on_rim(pieces)
  var found = List<Enclave>()
  for cell in 0..cell_count {
    invariant every head: Cell {
      found.count(it => it.head == head) == Int(head < cell and is_enclave(pieces, head))
    }

    if pieces.heads[cell] == cell and not outer.has(cell) {
      proof piece_to_the_north_surrounds(pieces, cell)
      found.push(Enclave { head: cell, host: pieces.heads[cell - columns] })
    }
  }

  found
}

pub fn heads_on_rim(pieces: Pieces) -> Set<Cell> {
  claim every cell: Cell {
    if is_on_rim(cell) { result.has(pieces.heads[cell]) }
  }

  claim every head in result { not is_enclave(pieces, head) }

  var heads = Set<Cell>()
  for cell in 0..cell_count {
    if is_on_rim(cell) { heads.add(pieces.heads[cell]) }
  }

  heads
}

// How many borders lie between a piece and the outside world. That's 1 for an enclave, 2 for an
// enclave within one, and so on.
pub fn depth_of(enclaves: [Enclave], head: Cell) -> Int {
  enclave = enclaves.first_where(it => it.head == head) else return 0
  1 + depth_of(enclaves, enclave.host)
}
