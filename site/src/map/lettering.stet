// Where the map's names go, so that they can be read.
import ../atlas/sheet { Sheet, Village }
import ../rules/grid { Cell, all_cells, cell_at, column_of, columns, line_between, row_of }
import ../rules/survey { Survey }
import ../rules/territory { Country, Territory }
import ./shapes { Point, cell_size, land_height, land_width, middle_of, point_of }

// A country's name is five cells wide, and needs them all. Returns the middle one.
pub fn country_spot(sheet: Sheet, owners: Territory, country: Country) -> Cell? {
  usual = sheet.name_spots.first_where(spot => has_room(owners, country, spot))
  if usual is not none { return usual }
  clutter = clutter_for(country, sheet, owners)

  // What lies under the name counts three times as much as what's beside it.
  all_cells().filter(spot => has_room(owners, country, spot)).min_by(spot => {
    2 * clutter[spot - 2..spot + 3].sum() + cells_around(spot, 3).sum(cell => clutter[cell])
  })
}

fn has_room(owners: Territory, country: Country, spot: Cell) -> Bool {
  2 <= column_of(spot) < columns - 2 and not owners[spot - 2..spot + 3].has(country.other())
}

// How much each cell would get in the way of this country's name.
fn clutter_for(country: Country, sheet: Sheet, owners: Territory) -> List<Int> {
  var clutter =
    all_cells().map(cell => Int(sheet.ground[cell] != :open) + 2 * Int(owners[cell] != country))
  for cell in sheet.roads.flat_map(road => road.cells) { clutter[cell] += 1 }
  for at in 1..sheet.river.size {
    for cell in line_between(sheet.river[at - 1], sheet.river[at]) { clutter[cell] += 1 }
  }

  for cell in sheet.villages.flat_map(it => cells_around(it.cell, 1)) { clutter[cell] += 5 }
  clutter
}

// The cells within `reach` columns and one row.
fn cells_around(middle: Cell, reach: Int) -> List<Cell> {
  var cells = List<Cell>()
  for down in -1..=1 {
    for across in -reach..=reach {
      if cell_at(column_of(middle) + across, row_of(middle) + down) is some(cell) {
        cells.push(cell)
      }
    }
  }

  cells
}

const town_size = 500

// No numbered marker or village's dot reaches further than this from its middle.
const symbol_reach = 14

pub fn is_town(village: Village) -> Bool { village.residents >= town_size }

// A rectangle, which reaches `across` and `down` from its middle.
pub data Area { middle: Point, across: Int, down: Int }

fn Area.overlaps(self, other: Area) -> Bool {
  (@middle.x - other.middle.x).abs() < @across + other.across
    and (@middle.y - other.middle.y).abs() < @down + other.down
}

fn Area.is_clear_of(self, others: [Area]) -> Bool { not others.any(it => @overlaps(it)) }

fn Area.is_on_map(self) -> Bool {
  @across <= @middle.x <= land_width - @across and @down <= @middle.y <= land_height - @down
}

pub fn Area.nearest_to(self, point: Point) -> Point {
  Point {
    x: point.x.clamp(@middle.x - @across, @middle.x + @across),
    y: point.y.clamp(@middle.y - @down, @middle.y + @down),
  }
}

// A village's name is usually under its dot. Its width is a guess that allows for a wide font.
pub fn usual_area(village: Village) -> Area {
  (letter, down, drop) = if is_town(village) { (13, 12, 26) } else { (11, 11, 21) }
  dot = middle_of(village.cell)
  Area {
    middle: Point { ..dot, y: dot.y + drop },
    across: letter * village.name.char_count() / 2,
    down,
  }
}

// Each village's name moves to the nearest clear place if a numbered marker would cover it. If
// there's none nearby, it stays.
pub fn areas_clear_of_markers(sheet: Sheet, survey: Survey) -> List<Area> {
  markers = survey.markers.numbers.keys().map(corner => symbol_at(point_of(corner)))
  dots = sheet.villages.map(village => symbol_at(middle_of(village.cell)))
  countries = Country.all.filter_map(country => {
    spot = try country_spot(sheet, survey.owners, country)
    Area { middle: middle_of(spot), across: 5 * cell_size / 2, down: cell_size / 2 }
  })

  fixed = markers + dots + countries
  var names = sheet.villages.map(usual_area)
  for at, village in sheet.villages {
    if names[at].is_clear_of(markers) { continue }
    others = names[..at] + names[at + 1..]
    clear = areas_near(village).first_where(
      area => area.is_on_map() and area.is_clear_of(fixed) and area.is_clear_of(others)
    )
    if clear is some(area) { names[at] = area }
  }

  names
}

fn symbol_at(middle: Point) -> Area { Area { middle, across: symbol_reach, down: symbol_reach } }

// Each is straight below, above or beside the dot, so a line to it passes between the markers.
fn areas_near(village: Village) -> List<Area> {
  (dot, name) = (middle_of(village.cell), usual_area(village))
  var areas = List<Area>()
  for gap in symbol_reach..3 * cell_size by 10 {
    (far_x, far_y, slide) = (gap + name.across, gap + name.down, name.across * 2 / 3)
    for (x, y) in [
      (0, far_y), (0, -far_y), (far_x, 0), (-far_x, 0),
      (slide, far_y), (-slide, far_y), (slide, -far_y), (-slide, -far_y),
    ] {
      areas.push(Area { ..name, middle: Point { x: dot.x + x, y: dot.y + y } })
    }
  }

  areas
}
