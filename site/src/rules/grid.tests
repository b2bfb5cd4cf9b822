expect cell_at(3, 2) == 67 and column_of(67) == 3 and row_of(67) == 2
expect cell_at(-1, 1) is none and cell_at(32, 0) is none and cell_at(0, 22) is none
expect all_cells().count(is_on_rim) == 2 * 32 + 2 * 20
expect line_between(0, 34) == [0, 1, 33, 34]

test "a line joins its ends by the fewest steps from side to side" (from: Cell, to: Cell) {
  line = line_between(from, to)
  expect line.first() == from and line.last() == to
  expect line.size == distance(from, to) + 1
  for i in 1..line.size { expect distance(line[i - 1], line[i]) == 1 }
}

fn distance(a: Cell, b: Cell) -> Int {
  (column_of(a) - column_of(b)).abs() + (row_of(a) - row_of(b)).abs()
}
