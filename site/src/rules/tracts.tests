import ./helpers { at, chessboard, sketch, tangle }

fn passing(before: [Str], after: [Str]) -> List<List<Cell>> {
  between(sketch(before), sketch(after)).map(it => it.cells)
}

expect between(chessboard(), chessboard()) == []

test "cells that share a side are one tract only if they pass the same way" {
  expect between(sketch(["##.."]), sketch(["..##"])) == [
    Tract { head: at(0, 0), to: :brevia, cells: [at(0, 0), at(1, 0)] },
    Tract { head: at(2, 0), to: :aldory, cells: [at(2, 0), at(3, 0)] },
  ]
}

test "neither a corner nor land that stays put joins a tract" {
  expect passing([], ["#.#", ".#."]) == [[at(0, 0)], [at(2, 0)], [at(1, 1)]]
  expect passing([".#."], ["###"]) == [[at(0, 0)], [at(2, 0)]]
}

test "tracts are listed by the westernmost cell of their northernmost row" {
  found = between(sketch([]), sketch([".#.#", "...#", "####"]))
  expect found.map(it => it.head) == [at(1, 0), at(3, 0)]
}

test "accepting some tracts leaves just the others" (first: u32, second: u32, ticks: u32) {
  (mine, theirs) = (tangle(first), tangle(second))
  all = between(mine, theirs)
  chosen = all.filter(it => (ticks >> (it.head % 31)) & 1 == 1)
  expect between(mine, accept(mine, chosen)) == chosen
  expect between(accept(mine, chosen), theirs) == all.filter(it => not chosen.has(it))
}
