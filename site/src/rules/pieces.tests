import ./helpers { at, rings, sketch }

fn count_pieces(owners: Territory) -> Int { Set.of(Pieces(owners).heads).size }

expect count_pieces(sketch([])) == 1
expect count_pieces(rings()) == 11

test "a piece is followed round a bend, back toward the north" {
  pieces = Pieces(sketch(["#.#", "###"]))
  expect pieces.cells_with(at(2, 0)) == [at(0, 0), at(2, 0), at(0, 1), at(1, 1), at(2, 1)]
}

test "a corner joins north-west to south-east, and not north-east to south-west" {
  expect count_pieces(sketch(["", ".#.", "..#"])) == 2
  expect count_pieces(sketch(["", "..#", ".#."])) == 3
}

test "a piece doesn't wrap round from the east of the map to the west" {
  expect count_pieces(sketch(["", ".".repeat(31) + "#", "#", "#"])) == 3
}
