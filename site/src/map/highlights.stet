// What the open paper points out on the map.
import ../rules/grid { Cell }
import ../rules/territory { Country }
import ../rules/tracts
import ../state/offer
import ../state/proposal
import ../state/reading
import ./shapes { Point, cell_size, middle_of, point_of }

const check_mark = "M9 22l8 8l14-19"

pub view Spotlight() {
  picked = reading.spotlight else return

  match picked {
    :leg(index) => if proposal.survey.legs.get(index) is some(leg) {
      if reading.is_touring {
        <path class="trodden" d={shapes.leg_lines(proposal.survey.legs[..index])}/>
      }
      <path class="spotlight line leg" key={index} pathLength="1" d={shapes.leg_lines([leg])}/>
    }
    :road(index) => if proposal.sheet.roads.get(index) is some(road) {
      <path class="spotlight line" d={shapes.road_line(road.cells)}/>
    }
    :piece(head) => <path
      class="spotlight area"
      d={shapes.squares(proposal.survey.pieces.cells_with(head))}
    />
    :scrap(head) => <path class="spotlight area" d={shapes.squares(scrap_cells(head))}/>
    :tract(head) => <path class="spotlight area" d={shapes.squares(tract_cells(head))}/>
  }
}

// A scrap that's picked may just have been painted away.
fn scrap_cells(head: Cell) -> List<Cell> {
  proposal.cut_off.first_where(it => it.head == head)?.cells else []
}

fn tract_cells(head: Cell) -> List<Cell> {
  offer.differences.first_where(it => it.head == head)?.cells else []
}

pub fn spotlit_points() -> List<Point> {
  picked = reading.spotlight else return []
  match picked {
    :leg(index) => {
      leg = proposal.survey.legs.get(index) else return []
      [point_of(leg.from), point_of(leg.to)]
    }
    :road(index) => proposal.sheet.roads.get(index)?.cells.map(middle_of) else []
    :piece(head) => proposal.survey.pieces.cells_with(head).map(middle_of)
    :scrap(head) => scrap_cells(head).map(middle_of)
    :tract(head) => tract_cells(head).map(middle_of)
  }
}

// Each tract is outlined. Its cells have dots, or check marks once it's ticked, in the color of the
// country that would get it.
pub view OfferedTracts() {
  for country in Country.all {
    cells = tracts.cells_to(country, offer.differences)
    ticked = tracts.cells_to(country, offer.ticked)
    <g class="of-{country.name}">
      <pattern id="dots-of-{country.name}" width="20" height="20" patternUnits="userSpaceOnUse">
        <circle class="dot" cx="10" cy="10" r="3.5"/>
      </pattern>
      <pattern
        id="checks-of-{country.name}"
        width={cell_size}
        height={cell_size}
        patternUnits="userSpaceOnUse"
      >
        <path class="check halo" d={check_mark}/>
        <path class="check" d={check_mark}/>
      </pattern>
      <path class="offered" d={shapes.squares(cells.filter(cell => not ticked.has(cell)))}/>
      <path class="ticked" d={shapes.squares(ticked)}/>
      <path class="tract-outline" d={shapes.outline(cells)}/>
    </g>
  }
}

// A customs post stands wherever a road crosses the border. It's red if the road has others.
pub view CustomsPosts() {
  for index, road in proposal.sheet.roads key index {
    is_repeated = road.crosses_repeatedly(proposal.owners)
    for entered in road.crossings(proposal.owners) {
      at = shapes.halfway(middle_of(road.cells[entered - 1]), middle_of(road.cells[entered]))
      <g class="post" class.repeated={is_repeated} transform="translate({at.x} {at.y})">
        <circle r="8"/>
        <path d="M-4.5 0h9"/>
      </g>
    }
  }
}
