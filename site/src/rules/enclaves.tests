import ./helpers { at, rings, sketch }

expect find(Pieces(sketch([]))) == []

test "a piece that reaches the rim isn't an enclave" {
  expect find(Pieces(sketch(["", "", "##"]))) == []
  expect find(Pieces(sketch(["", "", ".#"]))) == [Enclave { head: at(1, 2), host: 0 }]
}

test "each of ten nested rings is listed with the ring just outside it" {
  found = find(Pieces(rings()))
  expect found.size == 10
  for ring in 1..=10 {
    expect found[ring - 1] == Enclave { head: at(ring, ring), host: at(ring - 1, ring - 1) }
    expect depth_of(found, at(ring, ring)) == ring
  }
}

test "two enclaves in one host, one north of the other, both name that host" {
  found = find(Pieces(sketch(["", ".###", ".#.#", ".###", ".#.#", ".###"])))
  expect found.map(it => it.host) == [0, at(1, 1), at(1, 1)]
}

test "a ring may be closed at a corner, but only from north-west to south-east" {
  closed = find(Pieces(sketch(["", ".##.", ".#.#", "..##"])))
  expect closed == [Enclave { head: at(1, 1), host: 0 }, Enclave { head: at(2, 2), host: at(1, 1) }]
  expect find(Pieces(sketch(["", "..##", ".#.#", ".###"]))) == [Enclave { head: at(2, 1), host: 0 }]
}
