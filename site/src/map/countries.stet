// The two countries' colors, and the border between them.
import ../atlas/sheet { Sheet }
import ../rules/grid { all_cells }
import ../rules/survey { Survey }
import ../rules/territory { Country, Territory }
import ./lettering
import ./shapes

// As in an old atlas, each country's wash is deeper along its border. Those bands rely on ids, so
// only one map on the page may have them.
pub view Washes(survey: Survey, has_bands: Bool = true) {
  live border = shapes.border_line(survey)

  for country in Country.all {
    land = shapes.squares(all_cells().filter(cell => survey.owners[cell] == country))
    <g class="of-{country.name}">
      <path class="land" d={land}/>
      if has_bands {
        <clipPath id="land-of-{country.name}"><path d={land}/></clipPath>
        <g class="bands">
          <path class="band faint" d={@border}/>
          <path class="band" d={@border}/>
        </g>
      }
    </g>
  }
  for country in Country.all {
    <path class="neck of-{country.name}" d={shapes.necks(survey, country)}/>
  }
}

pub view Border(survey: Survey) {
  <path class="border" d={shapes.border_line(survey)}/>
}

// Land that changes hands is striped in its old owner's color, and the old border is dotted. Each
// map on the page numbers its own stripes, since it can't use those of one that isn't printed.
pub view Changes(before: Territory, after: Territory, map_number: Int) {
  live old_border = shapes.border_line(Survey(before))

  for country in Country.all {
    ceded = all_cells().filter(cell => before[cell] == country and after[cell] != country)
    <g class="of-{country.name}">
      <pattern
        id="stripes-{map_number}-{Int(country)}"
        width="20"
        height="20"
        patternUnits="userSpaceOnUse"
      >
        <path class="stripe" d="M-5 5l10-10M0 20l20-20M15 25l10-10"/>
      </pattern>
      <path
        class="ceded"
        fill="url(#stripes-{map_number}-{Int(country)})"
        d={shapes.squares(ceded)}
      />
    </g>
  }
  <path class="old-border" d={@old_border}/>
}

pub view CountryNames(sheet: Sheet, owners: Territory) {
  for country in Country.all {
    spot = lettering.country_spot(sheet, owners, country) else continue
    at = shapes.middle_of(spot)
    <text class="country-name of-{country.name}" x={at.x} y={at.y}>{country.title}</text>
  }
}
