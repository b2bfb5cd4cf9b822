// The two countries' colors, and the border between them.
import ../rules/grid { all_cells }
import ../rules/survey { Survey }
import ../rules/territory { Country }
import ./shapes

// As in an old atlas, each country's wash is deeper along its border.
pub view Washes(survey: Survey) {
  live border = shapes.border_line(survey)

  for country in Country.all {
    land = shapes.squares(all_cells().filter(cell => survey.owners[cell] == country))
    <g class="of-{country.name}">
      <clipPath id="land-of-{country.name}"><path d={land}/></clipPath>
      <path class="land" d={land}/>
      <g class="bands">
        <path class="band faint" d={@border}/>
        <path class="band" d={@border}/>
      </g>
    </g>
  }
  for country in Country.all {
    <path class="neck of-{country.name}" d={shapes.necks(survey, country)}/>
  }
}

pub view Border(survey: Survey) {
  <path class="border" d={shapes.border_line(survey)}/>
}
