import ../rules/ledger { Ledger }
import ../rules/mandate { Finding, Term }
import ./amounts

pub table title(term: Term) -> Str {
  :enclaves  => "Enclaves"
  :scraps    => "Cut-off scraps"
  :roads     => "Tangled roads"
  :land      => "Land, km²"
  :farms     => "Farms"
  :residents => "Residents moved"
  :markers   => "Markers"
}

pub fn figure(finding: Finding, accounts: Ledger) -> Text {
  match finding.term {
    :land => amounts.balance(accounts.land)
    :farms => amounts.balance(accounts.farms)
    else => finding.figure.with_commas()
  }
}

pub fn aim(finding: Finding) -> Text {
  if finding.term is :land | :farms {
    if finding.limit == 0 { "even" } else { "within {finding.limit}" }
  } else {
    if finding.limit == 0 { "none" } else { "at most {finding.limit}" }
  }
}

pub const what_a_scrap_is = "A scrap is land that isn't in an enclave, but has no way home. The way has to stay in its country, "
  + "cross sides and never corners, and end at a cell at the frame that its country held before."

pub const how_to_get_an_offer =
  "To get an offer, ask the other side to press Copy a link and send it to you. "
    + "Paint a proposal of your own first, then open their link and press Compare."

pub const what_a_tract_is =
  "A tract is all the cells that would pass the same way and join across their sides. "
    + "The map outlines each in violet, and dots it in the color of the country that would get it. "
    + "Once it's ticked, each of its cells has a check mark of that color in place of the dots. "
    + "Pick its name to find it there, in gold."

pub const keys_for_tracts =
  "In the list of tracts, the arrow keys move, Enter picks and Space ticks. "
    + "Ctrl+Home and Ctrl+End go to the first and the last."
