// The markers and the villages, whose names have to share the map with them.
import ../atlas/sheet { Sheet }
import ../rules/markers { Markers }
import ../rules/survey { Survey }
import ./lettering
import ./scenery { Villages }
import ./shapes { point_of }

// Names go over plain markers.
pub view PlainMarkersAndVillages(sheet: Sheet, markers: Markers) {
  live names = sheet.villages.map(lettering.usual_area)

  <MarkerStones markers={markers} shows_numbers={false}/>
  <Villages villages={sheet.villages} names={@names}/>
}

// Names move aside for numbered markers, and go under any that they can't avoid.
pub view NumberedMarkersAndVillages(sheet: Sheet, survey: Survey) {
  live names = lettering.areas_clear_of_markers(sheet, survey)

  <Villages villages={sheet.villages} names={@names}/>
  <MarkerStones markers={survey.markers} shows_numbers={true}/>
}

view MarkerStones(markers: Markers, shows_numbers: Bool) {
  for corner, number in markers.numbers key number {
    at = point_of(corner)
    <g class="marker" transform="translate({at.x} {at.y})">
      <circle r={if shows_numbers { 13 } else { 4 }}/>
      if shows_numbers { <text class.long={number > 99}>{number}</text> }
    </g>
  }
}
