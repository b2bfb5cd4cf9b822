// The line under the map. It describes the cell that's pointed at, or else explains the symbols.
import ../rules/territory { Country }
import ../state/proposal
import ../state/tools
import ../words/places
import ./scenery { FarmSymbol }

pub view Caption() {
  <div class="caption">
    <p class="reading" role="status">
      if tools.cursor is some(cell) {
        {places.describe_cell(proposal.sheet, proposal.owners, cell)}
      }
    </p>
    if tools.cursor is none { <Legend/> }
  </div>
}

pub view Legend() {
  <p class="legend">
    <span><FarmSymbol/>"Farm"</span>
    <span><i class="stone"></i>"Marker"</span>
    <span><i class="dots"></i>"Old border"</span>
    <span><i class="stripes of-aldory"></i>"Ceded"</span>
    <span><i class="barrier"></i>"Single crossing"</span>
    <span><i class="barrier repeated"></i>"Repeated crossing"</span>
  </p>
}

pub view PlateKey() {
  <figcaption class="key">
    for country in Country.all {
      <span><span class="swatch of-{country.name}"></span>{country.title}</span>
    }
    for country in Country.all {
      <span><i class="stripes of-{country.name}"></i>"Ceded by {country.title}"</span>
    }
    <span><i class="dots"></i>"Old border"</span>
  </figcaption>
}
