// The map's layers, and the pointer that paints on them.
import ../rules/grid { columns, rows }
import ../state/proposal { Spot }
import ../state/reading
import ../state/tools
import ./countries { Border, Changes, Washes }
import ./highlights { CustomsPosts, Spotlight }
import ./marker_stones { MarkerStones }
import ./scenery { Countryside, Frame, Villages }
import ./shapes { cell_size, full_height, full_width, margin }

// The pointer that's painting. A second finger is ignored until this one lifts.
var painter: Int? = none

fn spot_under(event: PointerEvent) -> Spot {
  x = (event.x / event.width * F64(full_width) - F64(margin)) / F64(cell_size)
  y = (event.y / event.height * F64(full_height) - F64(margin)) / F64(cell_size)
  Spot {
    cell: y.floor().to_int_clamped(0, rows - 1) * columns
      + x.floor().to_int_clamped(0, columns - 1),
    is_on_map: 0.0 <= x < F64(columns) and 0.0 <= y < F64(rows),
  }
}

fn press(event: PointerEvent) {
  if event.button != 0 or (@painter is some(painter) and painter != event.id) { return }
  @painter = event.id
  tools.press(spot_under(event))
}

fn move(event: PointerEvent) {
  spot = spot_under(event)
  tools.point_at(if spot.is_on_map { spot.cell } else { none })
  if @painter == event.id { proposal.extend_stroke(spot) }
}

fn lift(event: PointerEvent, is_canceled: Bool = false) {
  if @painter != event.id { return }
  @painter = none
  if is_canceled { proposal.cancel_stroke() } else { proposal.end_stroke() }
}

pub view FrontierMap() {
  <svg
    id="map"
    viewBox="-{margin} -{margin} {full_width} {full_height}"
    role="img"
    aria-label="Map"
    on.pointerdown={press(event)}
    on.pointermove={move(event)}
    on.pointerup={lift(event)}
    on.pointercancel={lift(event, is_canceled: true)}
    on.pointerleave={tools.point_at(none)}
  >
    <Washes survey={proposal.survey}/>
    <Changes before={proposal.sheet.old_owners} after={proposal.owners}/>
    <Spotlight/>
    <Countryside sheet={proposal.sheet}/>
    <Frame/>
    <Border survey={proposal.survey}/>
    <CustomsPosts/>
    <Villages villages={proposal.sheet.villages}/>
    <MarkerStones markers={proposal.survey.markers} shows_numbers={reading.paper == :walk}/>
    <path class="reach" d={shapes.squares(tools.reach)}/>
  </svg>
}
