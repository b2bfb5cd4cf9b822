import ../rules/helpers { at }
import ./merrow

test "the census counts villagers, and six residents for each farm" {
  census = merrow.map.census()
  expect census[at(24, 7)] == Plot { residents: 30 }
  expect census[at(0, 0)] == Plot {}
  expect census.sum(plot => Int(plot.farms)) == 57
  expect census.sum(plot => Int(plot.residents)) == 6670 + 6 * 57
}

expect not have_own_names([
  village("Nook", (0, 0), residents: 1),
  village("Nook", (5, 5), residents: 2),
])

expect not is_unbroken_path(road("Back Lane", [(0, 0), (3, 0), (2, 0)]))
expect not is_unbroken_path(Road { name: "Leap", cells: [at(31, 0), at(0, 1)] })
