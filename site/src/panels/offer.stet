// How the offer differs from the proposal.
import ../state/offer
import ../words/terms
import ./tract_table { TractTable }

pub view OfferPanel() {
  live area = offer.differences.sum(tract => tract.cells.size)

  if offer.owners is none {
    <p class="summary">"There's no offer on the table."</p>
    <p>{terms.how_to_get_an_offer}</p>
  } else {
    <header>
      <p class="summary">
        if offer.differences.is_empty() {
          "Your proposal matches the offer."
        } else {
          <b>{offer.differences.size.with_noun("tract", "tracts")}</b>
          ", {@area} km² in all"
        }
      </p>
      <button class="small" on.click={offer.put_away()}>"Put it away"</button>
    </header>
    if not offer.differences.is_empty() {
      <TractTable/>
      <p class="muted"><small>{terms.what_a_tract_is}</small></p>
    }
  }
}
