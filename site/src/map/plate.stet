// A still copy of the map, for the treaty.
import ../atlas/sheet { Sheet }
import ../rules/survey { Survey }
import ./countries { Border, Washes }
import ./marker_stones { MarkerStones }
import ./scenery { Countryside, Frame, Villages }
import ./shapes { full_height, full_width, margin }

pub view Plate(sheet: Sheet, survey: Survey) {
  <svg
    viewBox="-{margin} -{margin} {full_width} {full_height}"
    role="img"
    aria-label="The border and its markers"
  >
    <Washes survey={survey} has_bands={false}/>
    <Countryside sheet={sheet}/>
    <Frame/>
    <Border survey={survey}/>
    <Villages villages={sheet.villages}/>
    <MarkerStones markers={survey.markers} shows_numbers={true}/>
  </svg>
}
