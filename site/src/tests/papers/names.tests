// Land with no village is named after the nearest one, in each paper and in the treaty.
import test_tabs { BrowserTab, css, open_tab, role }
import ../../atlas/settlements { theirs }
import ../helpers/links { open_proposal }
import ../helpers/on_the_map { cells_in, stroke }

with test_tabs

fn open_enclaves(address: Str) -> BrowserTab {
  tab = open_tab(address)
  tab.click(role(:tab, "Enclaves"))
  tab
}

fn expect_in_treaty(tab: BrowserTab, lines: [Str]) {
  tab.click("Treaty")
  tab.click("Download")
  shown = tab.texts(css("dialog :is(.clause, h3)"))
  downloaded = tab.downloads().last()?.text() else panic("nothing was downloaded")
  for line in lines {
    expect shown.any(it => it == line) and downloaded.contains("\n{line}\n")
  }

  tab.click("Close")
}

test "an enclave has the same name in the Enclaves tab, the walk and the treaty" {
  tab = open_enclaves("/")
  tab.click(css(".piece b", text: "Land south of Lunel"))
  expect cells_in(tab, ".spotlight") == [(12, 19)]
  tab.click(role(:tab, "Walk"))
  expect tab.texts(css(".passage h3")).last() == "Round Land south of Lunel, 4 km"
  expect_in_treaty(tab, [
    "Land south of Lunel belongs to Brevia, and is surrounded by Mainland Aldory.",
    "Article 14. Round Land south of Lunel, 4 km",
  ])
}

test "a name follows the painting, and Undo" {
  tab = open_enclaves("/")
  before = "Land south of Montbrev 1 km² of Aldory, inside Mainland Brevia"
  expect tab.texts(css(".piece")).last() == before
  stroke(tab, [(28, 18)])
  expect tab.texts(css(".piece")).last()
    == "Land east of Farthing 2 km² of Aldory, inside Mainland Brevia"
  tab.click("Undo")
  expect tab.texts(css(".piece")).last() == before
}

test "Oxbow Meadows has two enclaves with no village" {
  expect open_enclaves("/?sheet=oxbow").texts(css(".piece")).filter(it => it.starts_with("Land"))
    == [
      "Land south of Lisle 1 km² of Aldory, inside Lisle",
      "Land east of Brevanne 4 km² of Aldory, inside Mainland Brevia",
    ]
}

test "on the Bishop's Wager, land is named from its nearest cell, even after a village inside it" {
  set_time_limit(120s)
  tab = open_enclaves("/?sheet=wager")
  expect tab.is_visible("22\u{a0}km² of Aldory, inside Mainland Brevia")
  for (name, first, size) in [
    ("Land south of Ruff", (21, 15), 22),
    ("Land west of Aldminster", (3, 17), 4),
    ("Land south of Aldminster", (6, 20), 2),
    ("Land east of Aldminster", (9, 18), 1),
    ("Land south of Trumpington", (20, 11), 4),
  ] {
    tab.click(css(".piece b", text: name))
    cells = cells_in(tab, ".spotlight")
    expect cells[0] == first and cells.size == size
  }

  expect_in_treaty(tab, ["Ruff belongs to Brevia, and is surrounded by Land south of Ruff."])
}

test "a scrap is named after the nearest village" {
  tab = open_enclaves("/")
  tab.click("Brevia")
  stroke(tab, [(0, 21)])
  expect tab.texts(css("[aria-label='Scraps'] .piece b")) == ["Land south of Nook"]
  expect_in_treaty(tab, ["Land south of Nook, 1 km², is cut off from the rest of Brevia."])
}

test "so is a tract in the treaty, on the page and in the download" {
  expect_in_treaty(open_proposal(theirs), [
    "Land west of Vauclair passes to Aldory: 8 km², 1 farm and 6 residents.",
  ])
}

test "two enclaves that lie the same way from a village are told apart everywhere, while both last" {
  set_time_limit(120s)
  tab = open_enclaves("/")
  stroke(tab, [(29, 16)])
  names: List<Text> = ["Land south of Montbrev (29 E, 5 N)", "Land south of Montbrev (29 E, 3 N)"]
  expect tab.texts(css(".piece b")).filter(it => it.contains("Montbrev")) == names
  tab.click(role(:tab, "Walk"))
  expect tab.texts(css(".passage h3")).filter(it => it.contains("Montbrev"))
    == names.map(name => "Round {name}, 4 km")
  for name in names {
    expect_in_treaty(tab, ["{name} belongs to Aldory, and is surrounded by Mainland Brevia."])
  }

  tab.click("Undo")
  expect tab.is_visible("Round Land south of Montbrev, 4\u{a0}km")
}
