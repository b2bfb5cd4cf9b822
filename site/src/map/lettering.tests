import ../atlas/atlas { Frontier }
import ../atlas/merrow
import ../rules/helpers { at, chessboard, sketch }

test "under an old border, each country's name is at its usual spot" (frontier: Frontier) {
  map = frontier.sheet()
  expect Country.all.filter_map(it => country_spot(map, map.old_owners, it)) == map.name_spots
}

test "a country is named if it has five cells in a row anywhere, even among hills" {
  expect country_spot(merrow.map, sketch(["", "#####"]), :aldory) == at(2, 1)
  expect country_spot(merrow.map, sketch([".".repeat(28) + "####", "####"]), :aldory) is none
  expect country_spot(merrow.map, chessboard(), :brevia) is none
}
