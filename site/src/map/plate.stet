// A still copy of the map, for the treaty.
import ../atlas/sheet { Sheet }
import ../rules/survey { Survey }
import ./caption { PlateKey }
import ./countries { Border, Changes, Washes }
import ./marker_stones { NumberedMarkersAndVillages }
import ./scenery { Countryside, Frame }
import ./shapes { full_height, full_width, margin }

pub view Plate(sheet: Sheet, survey: Survey) {
  <figure>
    <svg
      viewBox="-{margin} -{margin} {full_width} {full_height}"
      role="img"
      aria-label="The border and its markers, with the old border and the ceded land"
    >
      <Washes survey={survey}/>
      <Changes before={sheet.old_owners} after={survey.owners} drawing={:plate}/>
      <Countryside sheet={sheet}/>
      <Frame numbered={survey.markers.numbers.keys()}/>
      <Border survey={survey}/>
      <NumberedMarkersAndVillages sheet={sheet} survey={survey}/>
    </svg>
    <PlateKey/>
  </figure>
}
