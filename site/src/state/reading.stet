// Which of the commission's papers is open, and what has been picked from it to show on the map.
import ../rules/grid { Cell }
import ./proposal

pub table Paper | title: Str {
  exchange      | "Exchange"
  enclaves      | "Enclaves"
  roads         | "Roads"
}

pub type Spotlight = piece(Cell) | road(Int)

pub var paper = Paper.exchange
pub var spotlight: Spotlight? = none

pub fn turn_to(chosen: Paper) {
  @paper = chosen
  show(none)
}

pub fn show(picked: Spotlight?) { @spotlight = picked }

pub fn toggle(picked: Spotlight) {
  show(if @spotlight == picked { none } else { picked })
}

// What was picked may be gone once the border has moved.
task forget_spotlight {
  restart on proposal.owners

  show(none)
}
