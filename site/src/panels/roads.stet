// Each road as a strip, colored by the countries that it passes through.
import ../rules/roads { Road }
import ../state/proposal
import ../state/reading
import ../words/amounts { times }

pub view RoadsPanel() {
  live repeated = proposal.sheet.roads.count(road => road.crosses_repeatedly(proposal.owners))

  <p class="summary">
    <b>
      if @repeated == 0 { "No road" } else { {@repeated.with_noun("road", "roads")} }
    </b>
    " would cross the border more than once. Pick a road to find it on the map."
  </p>
  <ul>
    for index, road in proposal.sheet.roads key index {
      <li><RoadStrip road={road} index={index}/></li>
    }
  </ul>
}

view RoadStrip(road: Road, index: Int) {
  live now = road.crossings(proposal.owners).size
  live before = road.crossings(proposal.sheet.old_owners).size
  live is_picked = reading.spotlight == some(:road(index))

  <button class="plain choice" aria-pressed={@is_picked} on.click={reading.toggle(:road(index))}>
    <b>{road.name}</b>
    <span class="badge" class.danger={road.crosses_repeatedly(proposal.owners)}>
      if @now == 0 { "Never crosses" } else { "Crosses {times(@now)}" }
    </span>
    <span class="strip" aria-hidden="true">
      for i, stretch in road.stretches(proposal.owners) key i {
        <span class="of-{stretch.country.name}" style.flex-grow={stretch.length}></span>
      }
    </span>
    <small class="muted">"Under the old border: {times(@before)}"</small>
  </button>
}
