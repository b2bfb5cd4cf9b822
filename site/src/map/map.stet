// The map's layers.
import extra/zoomable { Zoom, Zoomable }
import ../input/map_keys
import ../input/pointer
import ../rules/edges { Corner }
import ../state/proposal
import ../state/reading
import ../state/tools
import ./countries { BandedWashes, Border, Changes, CountryNames }
import ./highlights { CustomsPosts, OfferedTracts, Spotlight }
import ./marker_stones { NumberedMarkersAndVillages, PlainMarkersAndVillages }
import ./scenery { Countryside, Frame }
import ./shapes { full_height, full_width, margin }
import ./viewport { bring_into_view }

pub view FrontierMap() {
  var zoom = Zoom.new()

  task follow_spotlight {
    restart on reading.spotlight, reading.picks

    bring_into_view(edit @zoom, highlights.spotlit_points())
  }

  fn follow_cursor() {
    bring_into_view(edit @zoom, [shapes.middle_of(tools.cursor else return)])
  }

  <Zoomable label="The part of the map in view" most={4.0} zoom={edit @zoom}>
    <Layers on.use_key={follow_cursor()}/>
  </Zoomable>
}

view Layers(on.use_key) {
  // The numbers would crowd a tangled border, so they're only shown beside the walk that uses them.
  live are_markers_numbered = reading.paper == :walk
  live numbered: List<Corner> = if @are_markers_numbered {
    proposal.survey.markers.numbers.keys()
  } else {
    []
  }

  <svg
    id="map"
    viewBox="-{margin} -{margin} {full_width} {full_height}"
    role="application"
    tabindex="0"
    class.pans={tools.tool == :pan}
    aria-label="Map. The arrow keys move, and Space paints."
    on.keydown={if map_keys.press_key(event) { on.use_key() }}
    on.pointerdown={pointer.come_down(event)}
    on.pointermove={pointer.move(event)}
    on.pointerup={pointer.lift(event)}
    on.pointercancel={pointer.cancel(event)}
    on.lostpointercapture={pointer.lift(event)}
    on.pointerleave={if not event.touch { tools.point_at(none) }}
  >
    <BandedWashes survey={proposal.survey} drawing={:chart}/>
    <Changes before={proposal.sheet.old_owners} after={proposal.owners} drawing={:chart}/>
    <Spotlight/>
    if reading.paper == :offer { <OfferedTracts drawing={:chart}/> }
    <Countryside sheet={proposal.sheet}/>
    <CountryNames sheet={proposal.sheet} owners={proposal.owners}/>
    <Frame numbered={@numbered}/>
    <Border survey={proposal.survey}/>
    <CustomsPosts/>
    if @are_markers_numbered {
      <NumberedMarkersAndVillages sheet={proposal.sheet} survey={proposal.survey}/>
    } else {
      <PlainMarkersAndVillages sheet={proposal.sheet} markers={proposal.survey.markers}/>
    }
    <path class="reach" d={shapes.squares(tools.reach)}/>
    if tools.cursor is some(cell) { <path class="cursor" d={shapes.squares([cell])}/> }
  </svg>
}
