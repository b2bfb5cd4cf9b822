// What the open paper points out on the map.
import ../rules/grid { Cell }
import ../rules/territory { Country }
import ../rules/tracts
import ../rules/walk { Leg }
import ../state/offer
import ../state/proposal
import ../state/reading
import ./drawing { Drawing }
import ./shapes { Point, cell_size, middle_of, point_of }

const check_mark = "M9 22l8 8l14-19"

type Lit = land(List<Cell>) | road(List<Cell>) | leg(Int, Leg)

// Where the pick lies on the map. What's picked may just have been painted away.
live lit: Lit? = if reading.spotlight is some(picked) { find(picked) } else { none }

fn find(picked: reading.Spotlight) -> Lit? {
  match picked {
    :piece(head) => :land(proposal.survey.pieces.cells_with(head))
    :scrap(head) => :land(try proposal.cut_off.first_where(it => it.head == head)?.cells)
    :tract(head) => :land(try offer.differences.first_where(it => it.head == head)?.cells)
    :road(index) => :road(try proposal.sheet.roads.get(index)?.cells)
    :leg(index) => :leg(index, try proposal.survey.legs.get(index))
  }
}

pub view Spotlight() {
  shown = @lit else return

  match shown {
    :land(cells) => <path class="spotlight area" d={shapes.squares(cells)}/>
    :road(cells) => <path class="spotlight line" d={shapes.road_line(cells)}/>
    :leg(index, leg) => {
      if reading.is_touring {
        <path class="trodden" d={shapes.leg_lines(proposal.survey.legs[..index])}/>
      }
      <path class="spotlight line leg" key={index} pathLength="1" d={shapes.leg_lines([leg])}/>
    }
  }
}

pub fn spotlit_points() -> List<Point> {
  shown = @lit else return []
  match shown {
    :land(cells) | :road(cells) => cells.map(middle_of)
    :leg(_, leg) => [point_of(leg.from), point_of(leg.to)]
  }
}

// Each tract is outlined. Its cells have dots, or check marks once it's ticked, in the color of the
// country that would get it.
pub view OfferedTracts(drawing: Drawing) {
  for country in Country.all {
    id = drawing.id_number(country)
    cells = tracts.cells_to(country, offer.differences)
    ticked = tracts.cells_to(country, offer.ticked)
    <g class="of-{country.name}">
      <pattern id="dots-{id}" width="20" height="20" patternUnits="userSpaceOnUse">
        <circle class="dot" cx="10" cy="10" r="3.5"/>
      </pattern>
      <pattern id="checks-{id}" width={cell_size} height={cell_size} patternUnits="userSpaceOnUse">
        <path class="check halo" d={check_mark}/>
        <path class="check" d={check_mark}/>
      </pattern>
      <path
        class="offered"
        fill="url(#dots-{id})"
        d={shapes.squares(cells.filter(cell => not ticked.has(cell)))}
      />
      <path class="ticked" fill="url(#checks-{id})" d={shapes.squares(ticked)}/>
      <path class="tract-outline" d={shapes.outline(cells)}/>
    </g>
  }
}

// A customs post stands wherever a road crosses the border. It's red if the road has others.
pub view CustomsPosts() {
  for index, road in proposal.sheet.roads key index {
    is_repeated = road.crosses_repeatedly(proposal.owners)
    for entered in road.crossings(proposal.owners) {
      at = shapes.halfway(middle_of(road.cells[entered - 1]), middle_of(road.cells[entered]))
      <g class="post" class.repeated={is_repeated} transform="translate({at.x} {at.y})">
        <circle r="8"/>
        <path d="M-4.5 0h9"/>
      </g>
    }
  }
}
