import ../state/proposal
import ./countries { Border, Washes }
import ./scenery { Countryside, Frame, Villages }
import ./shapes { full_height, full_width, margin }

pub view FrontierMap() {
  <svg
    id="map"
    viewBox="-{margin} -{margin} {full_width} {full_height}"
    role="img"
    aria-label="Map"
  >
    <Washes survey={proposal.survey}/>
    <Countryside sheet={proposal.sheet}/>
    <Frame/>
    <Border survey={proposal.survey}/>
    <Villages villages={proposal.sheet.villages}/>
  </svg>
}
