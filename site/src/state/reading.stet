// Which of the commission's papers is open, and what has been picked from it to show on the map.
import ../rules/grid { Cell }
import ./proposal

pub table Paper | title: Str {
  exchange      | "Exchange"
  enclaves      | "Enclaves"
  roads         | "Roads"
  walk          | "Walk"
  offer         | "Offer"
}

// A piece, a scrap or a tract is given by its head, and a road or a leg by its place in its list.
pub type Spotlight = piece(Cell) | scrap(Cell) | tract(Cell) | road(Int) | leg(Int)

pub var paper = Paper.exchange
pub var spotlight: Spotlight? = none
pub var is_touring = false

// This counts up at each pick, so that the map can follow even one that's made again.
pub var picks = 0

pub fn turn_to(chosen: Paper) {
  @paper = chosen
  show(none)
}

pub fn show(picked: Spotlight?) {
  @is_touring = false
  @spotlight = picked
  @picks += 1
}

pub fn toggle(picked: Spotlight) {
  show(if @spotlight == picked { none } else { picked })
}

// What was picked may be gone once the border has moved, or on another sheet.
task forget_spotlight {
  restart on proposal.owners, proposal.frontier

  show(none)
}

pub fn toggle_tour() { @is_touring = not @is_touring }
pub fn pause_tour() { @is_touring = false }

// Shows each leg in turn, from the one that's picked.
task tour {
  run while @is_touring

  first = if @spotlight is some(:leg(picked)) { picked } else { 0 }
  for index in first..proposal.survey.legs.size {
    @spotlight = :leg(index)
    Window.scroll_into_view("leg-{index}")
    await sleep(1s)
  }

  show(none)
}
