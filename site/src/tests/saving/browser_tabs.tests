// Two of the browser's tabs share the saved proposals, and each has its own Undo.
import random
import test_tabs { BrowserTab, open_tab }
import ../helpers/on_the_map { ceded_by, point, start_over, stroke }

with test_tabs

test "neither a stroke nor Undo erases what another tab has painted meanwhile" {
  (first, second) = (open_tab("/"), open_tab("/"))
  stroke(first, [(20, 0)])
  point(first, 24, 0)
  first.pointer_down()
  stroke(second, [(22, 0)])
  first.pointer_up()
  expect ceded_by(first, "brevia") == [(20, 0), (22, 0)] and first.is_disabled("Undo")
}

test "Undo doesn't erase another tab's work on a sheet that wasn't in view" {
  (first, second) = (open_tab("/"), open_tab("/"))
  stroke(first, [(20, 0)])
  first.click("Oxbow Meadows")
  stroke(second, [(22, 0)])
  first.click("The Vale of Merrow")
  expect ceded_by(first, "brevia") == [(20, 0), (22, 0)] and first.is_disabled("Undo")
}

test "Start over can still be undone after another tab has painted a different sheet" {
  (first, second) = (open_tab("/"), open_tab("/?sheet=oxbow"))
  stroke(first, [(20, 0)])
  start_over(first)
  stroke(second, [(0, 21)])
  expect first.is_enabled("Undo")
  first.click("Undo")
  expect ceded_by(first, "brevia") == [(20, 0)]
}

type Move = paint | start_over | undo | redo | turn_sheet

// Both sheets give these cells of their last row to Brevia. A proposal is how many are painted.
const titles: List<Text> = ["The Vale of Merrow", "Oxbow Meadows"]
fn cell_number(count: Int) -> (Int, Int) { (17 + count, 21) }

data Steps { back: List<Int> = [], forward: List<Int> = [] }

// Makes a move in the tab and in its steps, and returns what the proposal should then be.
fn make(move: Move, tab: BrowserTab, edit steps: Steps, painted: Int) -> Int {
  match move {
    :undo => {
      tab.press("ctrl+z")
      earlier = steps.back.pop() else return painted
      steps.forward.push(painted)
      earlier
    }
    :redo => {
      tab.press("ctrl+shift+z")
      later = steps.forward.pop() else return painted
      steps.back.push(painted)
      later
    }
    :start_over if painted > 0 => {
      start_over(tab)
      steps = Steps { back: steps.back + [painted] }
      0
    }
    :paint if painted < 15 => {
      stroke(tab, [cell_number(painted)])
      steps = Steps { back: steps.back + [painted] }
      painted + 1
    }
    else => painted
  }
}

test "a sheet's steps can be undone and redone until another tab changes that sheet" {
  set_time_limit(120s)
  var rng = random.new(each(1, 2, 3))
  tabs = [open_tab("/"), open_tab("/?sheet=oxbow")]
  var in_view = [0, 1], painted = [0, 0], steps = List.filled(2, List.filled(2, Steps {}))
  for _ in 0..40 {
    (mover, move) = (rng.below(2), Move.all[rng.below(Move.all.size)])
    if move == :turn_sheet {
      in_view[mover] = 1 - in_view[mover]
      tabs[mover].click(titles[in_view[mover]])
    }

    sheet = in_view[mover]
    next = make(move, tabs[mover], edit steps[mover][sheet], painted[sheet])
    if next != painted[sheet] { steps[1 - mover][sheet] = Steps {} }
    painted[sheet] = next

    for at, tab in tabs {
      expect ceded_by(tab, "brevia") == List.filled_by(painted[in_view[at]], n => cell_number(n))
      expect tab.is_disabled("Undo") == steps[at][in_view[at]].back.is_empty()
      expect tab.is_disabled("Redo") == steps[at][in_view[at]].forward.is_empty()
    }
  }
}

test "another tab's save drops a stroke just if it's to the same sheet" {
  set_time_limit(120s)
  (mine, other) = (each("merrow", "wager"), each("merrow", "wager"))
  (first, second) = (open_tab("/?sheet={mine}"), open_tab("/?sheet={other}"))
  stroke(first, [(18, 21)])
  first.reload()
  point(first, 20, 21)
  first.pointer_down()
  stroke(second, [(22, 21)])
  first.pointer_up()
  expect ceded_by(first, "brevia") == [(18, 21), (if mine == other { 22 } else { 20 }, 21)]
}
