import ./helpers { at, sketch }

fn count_patches(owners: Territory) -> Int { Set.of(find_heads(:by_sides, owners)).size }

test "a patch is followed across all four sides, from its first cell" {
  heads = find_heads(:by_sides, sketch(["..#..", "#.#.#", "#####"]))
  expect heads[at(0, 1)] == at(2, 0) and heads[at(4, 1)] == at(2, 0)
}

test "no corner joins a patch" {
  expect count_patches(sketch(["", ".#.", "..#"])) == 3
  expect count_patches(sketch(["", "..#", ".#."])) == 3
}
