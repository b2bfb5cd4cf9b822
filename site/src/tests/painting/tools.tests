// Each tool changes just the cells that it should, in one step.
import random
import test_tabs { css, open_tab }
import ../../rules/helpers { sketch }
import ../helpers/links { open_proposal }
import ../helpers/on_the_map { ceded_by, cells_in, point, start_over, stroke }

with test_tabs

test "a quick stroke paints every cell on its way, and is undone as one step" {
  tab = open_tab("/")
  stroke(tab, [(13, 0), (17, 0)])
  expect ceded_by(tab, "brevia") == [(15, 0), (16, 0), (17, 0)] and ceded_by(tab, "aldory") == []
  expect cells_in(tab, ".of-aldory .land").has((16, 0))
  tab.click("Undo")
  expect ceded_by(tab, "brevia") == [] and tab.is_disabled("Undo")
  tab.click("Redo")
  expect ceded_by(tab, "brevia").size == 3 and tab.is_disabled("Redo")
}

test "a stroke that changes nothing, or a right click, leaves nothing to undo" {
  tab = open_tab("/")
  stroke(tab, [(0, 0), (5, 0)])
  point(tab, 20, 0)
  tab.right_click(css("#map"))
  point(tab, 22, 0)
  expect tab.is_disabled("Undo") and tab.is_disabled("Start over")
}

test "a wide brush paints nine cells, Restore gives some back, and Start over can be undone" {
  tab = open_tab("/")
  tab.click("Brevia")
  tab.click("Wide brush")
  stroke(tab, [(2, 7)])
  expect ceded_by(tab, "aldory").size == 9
  tab.click("Restore")
  stroke(tab, [(1, 7)])
  expect ceded_by(tab, "aldory") == [(3, 6), (3, 7), (3, 8)]
  start_over(tab)
  expect ceded_by(tab, "aldory") == []
  tab.click("Undo")
  expect ceded_by(tab, "aldory").size == 3
}

test "Hand over shows a piece, and then gives just that away" {
  tab = open_tab("/")
  nook: List<(Int, Int)> = [(5, 16), (6, 16), (5, 17), (6, 17)]
  tab.click("Hand over")
  point(tab, 6, 17)
  expect cells_in(tab, ".reach") == nook
  stroke(tab, [(6, 17), (8, 17)])
  expect ceded_by(tab, "aldory") == nook and ceded_by(tab, "brevia") == []
}

test "a stroke paints up to the frame, and not while it's outside" {
  tab = open_tab("/")
  stroke(tab, [(17, 1), (17, -1), (20, -1), (20, 1)])
  expect ceded_by(tab, "brevia") == [(17, 0), (20, 0), (17, 1), (20, 1)]
}

test "a quick stroke out of the frame isn't bent along it" {
  tab = open_tab("/")
  stroke(tab, [(29, 12), (41, 18)])
  expect ceded_by(tab, "brevia") == [(29, 12), (30, 12), (30, 13), (31, 13)]
}

// This is negative for a cell that the straight line goes through, and 0 if it only meets a corner.
fn clearance(cell: (Int, Int), from: (Int, Int), to: (Int, Int)) -> Int {
  (x, y) = (cell.0 - from.0, cell.1 - from.1)
  (across, down) = (to.0 - from.0, to.1 - from.1)
  if x * (x - across) > 0 or y * (y - down) > 0 { return 1 }
  2 * (x * down - y * across).abs() - across.abs() - down.abs()
}

test "a stroke paints just the cells under its path, wherever that goes" {
  set_time_limit(120s)
  tab = open_proposal(sketch([]))
  var rng = random.new(1)
  for _ in 0..25 {
    var path: List<(Int, Int)> = [(rng.below(34) - 1, rng.below(24) - 1)]
    for _ in 0..2 { path.push((rng.below(48) - 1, rng.below(30) - 4)) }
    stroke(tab, path)
    painted = cells_in(tab, ".of-aldory .land")
    for number in 0..704 {
      cell = (number % 32, number / 32)
      gap = min(clearance(cell, path[0], path[1]), clearance(cell, path[1], path[2]))
      if gap != 0 { expect (cell, painted.has(cell)) == (cell, gap < 0) }
    }

    if not painted.is_empty() { tab.click("Undo") }
  }
}
