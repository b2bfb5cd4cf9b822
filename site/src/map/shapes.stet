// Where things go in the drawing, and the SVG paths that draw them.
import ../rules/edges { Corner }
import ../rules/grid { Cell, cell_at, column_of, columns, row_of, rows }
import ../rules/territory { Country, Territory }
import ../rules/survey { Survey }
import ../rules/walk { Leg }

// These are in the drawing's own units.
pub const cell_size = 40
pub const margin = 30
pub const land_width = columns * cell_size
pub const land_height = rows * cell_size
pub const full_width = land_width + 2 * margin
pub const full_height = land_height + 2 * margin
const neck_reach = 13

pub data Point { x: Int, y: Int }

pub fn point_of(corner: Corner) -> Point {
  Point { x: corner.x * cell_size, y: corner.y * cell_size }
}

pub fn middle_of(cell: Cell) -> Point {
  Point {
    x: column_of(cell) * cell_size + cell_size / 2,
    y: row_of(cell) * cell_size + cell_size / 2,
  }
}

pub fn halfway(a: Point, b: Point) -> Point { Point { x: (a.x + b.x) / 2, y: (a.y + b.y) / 2 } }

pub fn squares(cells: [Cell]) -> Text {
  cells
    .map(cell => {
      "M{column_of(cell) * cell_size} {row_of(cell) * cell_size}h{cell_size}v{cell_size}h-{cell_size}z"
    })
    .join("")
}

// The sides of these cells that they don't share with one another.
pub fn outline(cells: [Cell]) -> Text {
  inside = Set.of(cells)
  var path = ""
  for cell in cells {
    (column, row) = (column_of(cell), row_of(cell))
    for (across, down) in [(0, -1), (1, 0), (0, 1), (-1, 0)] {
      if cell_at(column + across, row + down) is some(next) and inside.has(next) { continue }
      (x, y) = ((column + max(across, 0)) * cell_size, (row + max(down, 0)) * cell_size)
      path.add("M{x} {y}{if across == 0 { "h" } else { "v" }}{cell_size}")
    }
  }

  path
}

// The same small drawing in each cell. Its moves are relative to the cell's middle.
pub fn stamps(cells: [Cell], drawing: Str) -> Text {
  cells.map(middle_of).map(at => "M{at.x} {at.y}{drawing}").join("")
}

pub fn leg_lines(legs: [Leg]) -> Text {
  legs
    .map(leg => {
      (from, to) = (point_of(leg.from), point_of(leg.to))
      "M{from.x} {from.y}L{to.x} {to.y}"
    })
    .join("")
}

// A neck is a corner where the north-west and south-east cells are joined between two of the other
// country's. Returns the country that it joins.
fn neck_at(owners: Territory, corner: Corner) -> Country? {
  north_west = try cell_at(corner.x - 1, corner.y - 1)
  south_east = try cell_at(corner.x, corner.y)
  owner = owners[north_west]
  is_pinched = owners[north_west + 1] != owner and owners[south_east - 1] != owner
  if owners[south_east] == owner and is_pinched { owner } else { none }
}

// The border's corners are cut off at a neck, so that people can see which cells it joins.
pub fn border_line(survey: Survey) -> Text {
  var path = ""
  for section in survey.sections {
    for i, leg in section.legs {
      (dx, dy) = (leg.heading.dx * neck_reach, leg.heading.dy * neck_reach)
      (from, to) = (point_of(leg.from), point_of(leg.to))
      if i == 0 { path.add("M{from.x} {from.y}") }
      if neck_at(survey.owners, leg.from) is not none { path.add("L{from.x + dx} {from.y + dy}") }
      stops_short = neck_at(survey.owners, leg.to) is not none
      path.add(if stops_short { "L{to.x - dx} {to.y - dy}" } else { "L{to.x} {to.y}" })
    }
  }

  path
}

pub fn necks(survey: Survey, country: Country) -> Text {
  var path = ""
  for corner, _ in survey.markers.numbers {
    if neck_at(survey.owners, corner) != country { continue }
    Point { x, y } = point_of(corner)
    path.add(
      "M{x - neck_reach} {y}L{x} {y - neck_reach}L{x + neck_reach} {y}L{x} {y + neck_reach}z"
    )
  }

  path
}

// A road goes through the middle of each side that it crosses, so a staircase of cells is drawn as
// a slope.
pub fn road_line(cells: [Cell]) -> Text {
  var points: List<Point> = [end_at(cells[0])]
  for i in 1..cells.size {
    points.push(halfway(middle_of(cells[i - 1]), middle_of(cells[i])))
  }

  curve(points + [end_at(cells[cells.size - 1])])
}

pub fn river_line(bends: [Cell]) -> Text { curve(bends.map(end_at)) }

// A line that ends on the rim is carried out to the frame.
fn end_at(cell: Cell) -> Point {
  Point { x, y } = middle_of(cell)
  Point { x: pushed_out(x, land_width), y: pushed_out(y, land_height) }
}

fn pushed_out(position: Int, extent: Int) -> Int {
  if position < cell_size { 0 } else if position > extent - cell_size { extent } else { position }
}

fn curve(points: [Point]) -> Text {
  var path = "M{points[0].x} {points[0].y}"
  for i in 1..points.size {
    to = halfway(points[i], points.get(i + 1) else points[i])
    path.add("Q{points[i].x} {points[i].y} {to.x} {to.y}")
  }

  path
}
