// What a person does to the map, and sees on it.
import test_tabs { BrowserTab, css }
import ../../atlas/settlements { flip }
import ../../rules/grid { all_cells, column_of, row_of }
import ../../rules/helpers { sketch }
import ../../rules/territory { Territory }

// The cells of an enclave on the Vale of Merrow's old border.
pub const sorel: List<(Int, Int)> = [
  (4, 2), (5, 2), (6, 2), (3, 3), (4, 3), (5, 3), (6, 3), (4, 4), (5, 4),
]

pub fn point(tab: BrowserTab, column: Int, row: Int) {
  tab.point_at(css("#map"), F64(column * 40 + 20), F64(row * 40 + 20))
}

pub fn stroke(tab: BrowserTab, cells: [(Int, Int)]) {
  for i, (column, row) in cells {
    point(tab, column, row)
    if i == 0 { tab.pointer_down() }
  }

  tab.pointer_up()
}

// The column and row of each square in a path.
pub fn cells_in(tab: BrowserTab, selector: Str) -> List<(Int, Int)> {
  path = tab.attribute(css(selector), "d") else panic("that isn't a path")
  path.split('M').list().filter_map(square => {
    (x, y) = square.cut('h').0.cut(' ')
    ((try x.to_int()) / 40, (try y?.to_int()) / 40)
  })
}

pub fn ceded_by(tab: BrowserTab, country: Str) -> List<(Int, Int)> {
  cells_in(tab, ".of-{country} .ceded")
}

// The proposal, as the map shows it.
pub fn painting(tab: BrowserTab) -> Territory {
  flip(sketch([]), cells_in(tab, "#map .of-aldory .land"))
}

// The cells on which the map differs from a painting.
pub fn changes_from(tab: BrowserTab, before: Territory) -> List<(Int, Int)> {
  shown = painting(tab)
  all_cells().filter(it => shown[it] != before[it]).map(it => (column_of(it), row_of(it)))
}

pub fn hand_over(tab: BrowserTab, cells: [(Int, Int)]) {
  tab.click("Hand over")
  for cell in cells { stroke(tab, [cell]) }
}

pub fn start_over(tab: BrowserTab) {
  tab.click("Start over")
  tab.click("Clear it")
}

// Clears the Vale of Merrow, from the innermost enclaves outward.
pub fn hand_over_enclaves(tab: BrowserTab) {
  hand_over(tab, [
    (24, 7), (26, 5), (24, 2), (5, 16), (7, 14), (5, 3), (12, 19), (24, 17), (29, 18),
  ])
}

// Paints a border for the Vale of Merrow that meets every term.
pub fn settle_merrow(tab: BrowserTab) {
  hand_over_enclaves(tab)
  hand_over(tab, [(0, 0)])
  tab.click("Aldory")
  stroke(tab, [(31, 3), (28, 3), (28, 4), (22, 4), (22, 5), (11, 5), (11, 6), (10, 6), (10, 9)])
  stroke(tab, [(10, 9), (12, 9), (12, 12), (4, 12), (4, 15), (9, 15), (9, 21)])
  stroke(tab, [(11, 13), (14, 13), (14, 14), (12, 14)])
  stroke(tab, [(11, 16), (10, 16), (10, 17), (12, 17)])
  hand_over(tab, [(0, 0)])
}
