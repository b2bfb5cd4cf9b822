import ../rules/helpers { at }
import ./atlas { Frontier }
import ./merrow
import ./sheet { cells_at }

// Takes each cell's column and row on the Vale of Merrow.
fn way_to(land: [(Int, Int)]) -> Text {
  bearing = Bearing(merrow.map, cells_at(land))
  "{bearing.heading.name} of {bearing.village.name}"
}

// Aldgate is at (3, 9).
test "the longer offset gives the direction, and a diagonal is north or south" {
  for place in [(2, 8), (3, 8), (4, 8), (4, 7)] { expect way_to([place]) == "north of Aldgate" }
  for place in [(2, 10), (3, 10), (4, 10), (2, 11)] { expect way_to([place]) == "south of Aldgate" }
  for place in [(5, 8), (4, 9), (5, 10)] { expect way_to([place]) == "east of Aldgate" }
  for place in [(1, 8), (2, 9), (1, 10)] { expect way_to([place]) == "west of Aldgate" }
}

// Lunel is 5 km west and 5 km north of the first, and Eastwick is 4 km east and 6 km north.
test "the distance is in a straight line, and to the land's nearest cell" {
  expect way_to([(12, 19)]) == "south of Lunel"
  expect way_to([(12, 19), (13, 19)]) == "south of Eastwick"
}

test "of villages that are equally near, the larger is taken, wherever the sheet lists it" {
  expect way_to([(29, 18)]) == "south of Montbrev"
  expect way_to([(6, 15)]) == "south of Lunel"
  expect way_to([(23, 2), (14, 4)]) == "south of Highmoor"
}

test "of cells that are equally near, the northernmost is taken, and then the westernmost" {
  for (first, second) in [(at(3, 8), at(2, 9)), (at(4, 9), at(3, 10)), (at(2, 9), at(4, 9))] {
    expect Bearing(merrow.map, [first, second]).cell == first
    expect Bearing(merrow.map, [second, first]).cell == first
  }
}

test "no two villages on a sheet are the same size, so their residents settle every tie" {
  for frontier in Frontier.all {
    villages = frontier.sheet().villages
    expect Set.of(villages.map(it => it.residents)).size == villages.size
  }
}
