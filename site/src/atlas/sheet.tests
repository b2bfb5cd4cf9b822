import ../rules/helpers { at }
import ./merrow

test "the census counts villagers, and six residents for each farm" {
  census = merrow.map.census()
  expect census[at(24, 7)] == Plot { residents: 30 }
  expect census[at(0, 0)] == Plot {}
  expect census.sum(plot => Int(plot.farms)) == 57
  expect census.sum(plot => Int(plot.residents)) == 6670 + 6 * 57
}
