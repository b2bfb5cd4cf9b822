// Names and numbers on the map stand where they can be read.
import test_tabs { css, open_tab, role }
import ../../atlas/settlements { sealed }
import ../../rules/helpers { chessboard, tangle }
import ../helpers/links { link_to, open_proposal }
import ../helpers/on_the_map { cells_in, stroke }

with test_tabs

test "each country is named once, and never across the other's land" {
  tab = open_tab("/")
  if each(true, false) { stroke(tab, [(26, 0)]) } else { tab.visit(link_to(sealed)) }
  expect tab.texts(css(".country-name")) == ["Aldory", "Brevia"]
  for country in ["aldory", "brevia"] {
    name = css(".country-name.of-{country}")
    place =
      ["x", "y"].map(it => (tab.attribute(name, it)?.to_int() else panic("it has a place")) / 40)
    land = cells_in(tab, ".of-{country} .land")
    for across in -2..=2 { expect land.has((place[0] + across, place[1])) }
  }
}

test "no village's name is under a numbered marker or another name, on the map or the treaty's copy" {
  set_time_limit(120s)
  tab = open_tab(each(link_to(sealed), "/", "/?sheet=oxbow", "/?sheet=wager"))
  for (drawing, button) in [("#map", role(:tab, "Walk")), ("dialog", role(:button, "Treaty"))] {
    tab.click(button)
    names = tab.bounding_boxes(css("{drawing} .village text"))
    markers = tab.bounding_boxes(css("{drawing} .marker"))
    expect names.filter(name => (markers + names).count(it => it.overlaps(name)) != 1) == []
  }
}

const numbered_maps = [("#map", "Walk"), ("dialog", "Treaty")]

test "in the sealed treaty, marker 1 doesn't cover the frame's 10, and its neighbors stay" {
  tab = open_proposal(sealed)
  for (drawing, button) in numbered_maps {
    tab.click(css("button", text: button))
    for (number, place) in [("1", "translate(400 880)"), ("27", "translate(1280 160)")] {
      marker = css("{drawing} .marker", text: number)
      expect tab.attribute(marker, "transform") == place
      box = tab.bounding_box(marker)
      expect tab.bounding_boxes(css("{drawing} .frame text")).filter(it => it.overlaps(box)) == []
    }

    expect tab.texts(css("{drawing} .frame text[y='895']:is([x='320'], [x='480'])")) == ["8", "12"]
  }
}

test "a grid number is left out just where a numbered marker would overlap it" {
  set_time_limit(120s)
  tab = open_proposal(each(sealed, chessboard(), tangle(3), tangle(6), tangle(8)))
  places = tab.bounding_boxes(css("#map .frame text"))
  numbers = tab.texts(css("#map .frame text"))
  expect numbers.size == 2 * 17 + 2 * 12

  tab.click(role(:tab, "Walk"))
  markers = tab.bounding_boxes(css("#map .marker"))
  clear = List
    .filled_by(numbers.size, at => at)
    .filter(at => not markers.any(it => it.overlaps(places[at])))
  expect tab.bounding_boxes(css("#map .frame text")) == clear.map(at => places[at])
  tab.click("Treaty")
  for (drawing, _) in numbered_maps {
    expect tab.texts(css("{drawing} .frame text")) == clear.map(at => numbers[at])
  }
}
