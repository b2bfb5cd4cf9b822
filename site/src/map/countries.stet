// The two countries' colors, and the border between them.
import ../atlas/sheet { Sheet }
import ../rules/grid { all_cells }
import ../rules/survey { Survey }
import ../rules/territory { Country, Territory }
import ./drawing { Drawing }
import ./lettering
import ./shapes

// `shading` is drawn over each country's wash, and is given the path of its land.
pub view Washes(survey: Survey, shading: view(Country, Str)) {
  for country in Country.all {
    land = shapes.squares(all_cells().filter(cell => survey.owners[cell] == country))
    <g class="of-{country.name}">
      <path class="land" d={land}/>
      shading(country, land)
    </g>
  }
  for country in Country.all {
    <path class="neck of-{country.name}" d={shapes.necks(survey, country)}/>
  }
}

// As in an old atlas, each country's wash is deeper along its border.
pub view BandedWashes(survey: Survey, drawing: Drawing) {
  live border = shapes.border_line(survey)

  <Washes survey={survey}>
    view shading(country, land) {
      id = drawing.id_number(country)
      <clipPath id="land-{id}"><path d={land}/></clipPath>
      <g class="bands" clip-path="url(#land-{id})">
        <path class="band faint" d={@border}/>
        <path class="band" d={@border}/>
      </g>
    }
  </Washes>
}

pub view Border(survey: Survey) {
  <path class="border" d={shapes.border_line(survey)}/>
}

// Land that changes hands is striped in its old owner's color, and the old border is dotted.
pub view Changes(before: Territory, after: Territory, drawing: Drawing) {
  live old_border = shapes.border_line(Survey(before))

  for country in Country.all {
    id = drawing.id_number(country)
    ceded = all_cells().filter(cell => before[cell] == country and after[cell] != country)
    <g class="of-{country.name}">
      <pattern id="stripes-{id}" width="20" height="20" patternUnits="userSpaceOnUse">
        <path class="stripe" d="M-5 5l10-10M0 20l20-20M15 25l10-10"/>
      </pattern>
      <path class="ceded" fill="url(#stripes-{id})" d={shapes.squares(ceded)}/>
    </g>
  }
  <path class="old-border" d={@old_border}/>
}

pub view CountryNames(sheet: Sheet, owners: Territory) {
  for country in Country.all {
    spot = lettering.country_spot(sheet, owners, country) else continue
    at = shapes.middle_of(spot)
    <text class="country-name of-{country.name}" x={at.x} y={at.y}>{country.title}</text>
  }
}
