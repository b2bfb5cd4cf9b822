// The map's layers.
import extra/zoomable { Zoomable }
import ../state/proposal
import ../state/reading
import ../state/tools
import ./countries { Border, Changes, CountryNames, Washes }
import ./highlights { CustomsPosts, Spotlight }
import ./input
import ./marker_stones { MarkerStones }
import ./scenery { Countryside, Frame, Villages }
import ./shapes { full_height, full_width, margin }

pub view FrontierMap() {
  <Zoomable label="The part of the map in view" most={4.0} key={proposal.frontier}>
    <Layers/>
  </Zoomable>
}

view Layers() {
  <svg
    id="map"
    viewBox="-{margin} -{margin} {full_width} {full_height}"
    role="application"
    tabindex="0"
    class.pans={tools.tool == :pan}
    aria-label="Map. The arrow keys move, and Space paints."
    on.keydown={input.press_key(event)}
    on.pointerdown={input.press(event)}
    on.pointermove={input.move(event)}
    on.pointerup={input.lift(event)}
    on.pointercancel={input.lift(event, is_canceled: true)}
    on.lostpointercapture={input.lift(event)}
    on.pointerleave={if not event.touch { tools.point_at(none) }}
  >
    <Washes survey={proposal.survey}/>
    <Changes before={proposal.sheet.old_owners} after={proposal.owners}/>
    <Spotlight/>
    <Countryside sheet={proposal.sheet}/>
    <CountryNames spots={proposal.sheet.name_spots} owners={proposal.owners}/>
    <Frame/>
    <Border survey={proposal.survey}/>
    <CustomsPosts/>
    // Names go over plain markers, but mustn't hide a numbered one.
    if reading.paper != :walk {
      <MarkerStones markers={proposal.survey.markers} shows_numbers={false}/>
    }
    <Villages villages={proposal.sheet.villages}/>
    if reading.paper == :walk {
      <MarkerStones markers={proposal.survey.markers} shows_numbers={true}/>
    }
    <path class="reach" d={shapes.squares(tools.reach)}/>
  </svg>
}
