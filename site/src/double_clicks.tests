import random
import test_tabs { BrowserTab, css, open_tab, wait }
import ./atlas/merrow
import ./rules/brush
import ./rules/helpers { at }
import ./rules/pieces { Pieces }
import ./rules/territory { Territory }
import ./tests/helpers/map { ceded_by, cells_in, point, stroke }

with test_tabs

test "a double click with Hand over gives away just the enclave, in one step" {
  tab = open_tab("/")
  tab.click("Hand over")
  point(tab, 29, 18)
  tab.double_click(css("#map"))
  expect tab.texts(css(".term"))[3] == "Land, km² Brevia +1 Met: within 3"
  expect tab.texts(css(".term"))[0] == "Enclaves 8 Aim: none"
  tab.click("Undo")
  expect ceded_by(tab, "aldory") == [] and tab.is_disabled("Undo")
}

fn press(tab: BrowserTab, cell: (Int, Int), by_finger: Bool) {
  if not by_finger { return stroke(tab, [cell]) }
  tab.finger_down(css("#map"), F64(cell.0 * 40 + 20), F64(cell.1 * 40 + 20))
  tab.finger_up()
}

type Between = pause | other_cell | undo

test "each run of quick clicks or taps on one cell hands over one piece" {
  set_time_limit(180s)
  (by_finger, seed) = each((false, 1), (true, 2))
  tab = open_tab("/")
  tab.click("Hand over")
  var rng = random.new(seed), cell = (29, 18)
  var steps: List<Territory> = [merrow.map.old_owners]
  for _ in 0..15 {
    for _ in 0..=rng.below(3) {
      press(tab, cell, by_finger)
      wait(Duration.from_ms(rng.below(300)))
    }

    next = brush.hand_over(Pieces(steps[steps.size - 1]), at(cell.0, cell.1))
    expect cells_in(tab, ".of-aldory .land").size == next.count(it => it == :aldory)
    steps.push(next)
    match Between.all[rng.below(3)] {
      :pause => wait(600ms)
      :other_cell => cell.0 = if cell.0 == 29 { 30 } else { 29 }
      :undo => {
        tab.press("ctrl+z")
        _ = steps.pop()
      }
    }
  }
}
