// The three stretches of frontier that the commission has to settle.
import ./merrow
import ./oxbow
import ./sheet { Sheet }
import ./wager

pub type Frontier = merrow | oxbow | wager

pub fn Frontier.sheet(self) -> Sheet {
  match self {
    :merrow => merrow.map
    :oxbow => oxbow.map
    :wager => wager.map
  }
}
