// The line under the map. It describes the cell that's pointed at, or else explains the symbols.
import ../state/proposal
import ../state/tools
import ../words/places
import ./scenery { FarmSymbol }

pub view Caption() {
  <div class="caption">
    <p class="reading" role="status">
      if tools.cursor is some(cell) {
        {places.describe_cell(proposal.sheet, proposal.owners, cell)}
      }
    </p>
    if tools.cursor is none { <Legend/> }
  </div>
}

pub view Legend() {
  <p class="legend">
    <span><FarmSymbol/>"Farm"</span>
    <span><i class="stone"></i>"Marker"</span>
    <span><i class="barrier"></i>"Repeated crossing"</span>
    <span><i class="dots"></i>"Old border"</span>
    <span><i class="stripes of-aldory"></i>"Ceded"</span>
  </p>
}
