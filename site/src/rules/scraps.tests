import ./helpers { at, sketch }

fn cut_off(before: [Str], after: [Str]) -> List<List<Cell>> {
  find(sketch(before), Pieces(sketch(after))).map(it => it.cells)
}

test "a patch leads home only by a cell at the frame that its country held before" {
  expect cut_off(["#"], ["##"]) == []
  expect cut_off(["#"], [".#"]) == [[at(1, 0)]]
  expect cut_off(["", ".#"], [".#", ".#"]) == [[at(1, 0), at(1, 1)]]
}

test "nobody walks home through a corner" {
  expect cut_off(["#"], ["#", ".#", "..#"]) == [[at(1, 1)], [at(2, 2)]]
}

test "neither an enclave nor a part of one is a scrap" {
  expect cut_off([], ["", ".#", "..#"]) == []
}

test "scraps are listed by the westernmost cell of their northernmost row" {
  found = find(sketch([]), Pieces(sketch([".#.#", "...#", "####"])))
  expect found.map(it => it.head) == [at(1, 0), at(3, 0)]
}
