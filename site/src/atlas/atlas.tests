import ../rules/grid { all_cells, column_of, row_of }
import ../rules/territory { Country, Territory }
import ./appraisal { Appraisal }

fn meets_terms(frontier: Frontier, owners: Territory) -> Bool {
  Appraisal(frontier.sheet(), owners).is_agreed
}

fn aldory_where(has: fn(Int, Int) -> Bool) -> Territory {
  all_cells()
    .map(cell => if has(column_of(cell), row_of(cell)) { Country.aldory } else { Country.brevia })
}

// A page test paints an answer for the Vale of Merrow.
test "the terms of Oxbow Meadows can be met" {
  expect meets_terms(:oxbow, aldory_where((x, y) => {
    (x >= 11 and y < 9) or (11 <= x < 14 and y < 15) or (x >= 21 and y < 21) or x >= 24
  }))
}

test "the terms of the Bishop's Wager can be met" {
  expect meets_terms(
    :wager,
    aldory_where((x, y) => (x < 20 and y < 10) or (x < 12 and y < 19) or x < 3),
  )
}

test "neither the old border nor one straight line will do" {
  frontier = each(Frontier.merrow, Frontier.oxbow, Frontier.wager)
  expect not meets_terms(frontier, frontier.sheet().old_owners)
  for line in 0..=32 {
    expect not meets_terms(frontier, aldory_where((x, _) => x < line))
    expect not meets_terms(frontier, aldory_where((_, y) => y < line))
  }
}
