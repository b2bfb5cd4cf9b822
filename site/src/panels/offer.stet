// How the offer differs from the proposal, and what a package of its tracts would do.
import ../rules/territory { Territory }
import ../state/offer
import ../words/amounts { square_km }
import ../words/terms
import ./three_ways { TermsThreeWays }
import ./tract_table { TractTable }

pub view OfferPanel() {
  if offer.owners is some(offered) {
    <Comparison offered={offered}/>
  } else {
    <p class="summary">"There's no offer on the table."</p>
    <p>{terms.how_to_get_an_offer}</p>
  }
}

view Comparison(offered: Territory) {
  live area = offer.differences.sum(tract => tract.cells.size)

  <header>
    <p class="summary">
      if offer.differences.is_empty() {
        "Your proposal matches the offer."
      } else {
        <b>{offer.differences.size.with_noun("tract", "tracts")}</b>
        ", {square_km(@area)} in all"
      }
    </p>
    <button class="small" on.click={offer.put_away()}>"Put it away"</button>
  </header>
  <div class="package">
    if not offer.differences.is_empty() {
      <TractTable/>
      <PackageButtons/>
    }
    <TermsThreeWays offered={offered}/>
  </div>
  <p class="muted"><small>{terms.what_a_tract_is}</small></p>
  <p class="muted"><small>{terms.keys_for_tracts}</small></p>
}

view PackageButtons() {
  <div class="buttons">
    <button class="small" on.click={offer.tick_all()}>"Tick all"</button>
    <button class="small" on.click={offer.tick_none()}>"Tick none"</button>
    <button
      class="small primary"
      disabled={offer.ticked.is_empty()}
      on.click={offer.accept_ticked()}
    >
      "Accept ticked"
    </button>
  </div>
}
