// The parts of the map that no treaty changes.
import ../atlas/sheet { Ground, Sheet, Village }
import ../rules/edges { Corner }
import ../rules/grid { all_cells, columns, rows }
import ./lettering { Area }
import ./shapes { Point, cell_size, land_height, land_width, middle_of }

const trees = "m-7-15l7 15h-6v4h-2v-4h-6zm15 9l6 14h-5v4h-2v-4h-5z"
const hills = "m-17 8q11-27 22 0m-5-9q8-12 16 9m-20-9l2 7m-6-5l1 6"
const farmhouse = "m-7 5v-8l7-7l7 7v8z"
const furrows = "m-12 9h24m-20 4h16"

// A grid number is left out where a numbered marker stands, since the two would overlap.
pub view Frame(numbered: [Corner]) {
  <g class="frame">
    for x in 1..columns { <path class="grid" d="M{x * cell_size} 0v{land_height}"/> }
    for y in 1..rows { <path class="grid" d="M0 {y * cell_size}h{land_width}"/> }
    <rect width={land_width} height={land_height}/>
    for east in 0..=columns by 2 {
      for (y, outside) in [(0, -14), (rows, 15)] key y {
        if numbered.has(Corner { x: east, y }) { continue }
        <text x={east * cell_size} y={y * cell_size + outside}>{east}</text>
      }
    }
    for north in 0..=rows by 2 {
      for (x, outside) in [(0, -15), (columns, 15)] key x {
        if numbered.has(Corner { x, y: rows - north }) { continue }
        <text x={x * cell_size + outside} y={land_height - north * cell_size}>{north}</text>
      }
    }
  </g>
}

fn stamped(sheet: Sheet, ground: Ground, drawing: Str) -> Text {
  shapes.stamps(all_cells().filter(cell => sheet.ground[cell] == ground), drawing)
}

pub view Countryside(sheet: Sheet) {
  live river = shapes.river_line(sheet.river)
  live roads = sheet.roads.map(road => shapes.road_line(road.cells)).join("")

  <path class="river-banks" d={@river}/>
  <path class="river" d={@river}/>
  <path class="woods" d={stamped(sheet, :woods, trees)}/>
  <path class="hills" d={stamped(sheet, :hills, hills)}/>
  <path class="farms" d={stamped(sheet, :farm, farmhouse)}/>
  <path class="furrows" d={stamped(sheet, :farm, furrows)}/>
  <path class="road-sides" d={@roads}/>
  <path class="road" d={@roads}/>
}

pub view FarmSymbol() {
  <svg viewBox="-9 -12 18 19" width="13" aria-hidden="true">
    <path class="farms" d="M0 0{farmhouse}"/>
  </svg>
}

// `names` has the place for each village's name.
pub view Villages(villages: [Village], names: [Area]) {
  for index, village in villages {
    at = middle_of(village.cell)
    is_town = lettering.is_town(village)
    <g class="village" class.town={is_town} transform="translate({at.x} {at.y})">
      <VillageName name={village.name} dot={at} area={names[index]}/>
      <circle r={if is_town { 11 } else { 7 }}/>
      <circle class="core" r={if is_town { 6 } else { 3 }}/>
    </g>
  }
}

// A name that's beside its dot keeps to that end of its area, and one that's far off has a line to
// it.
view VillageName(name: Str, dot: Point, area: Area) {
  near = area.nearest_to(dot)
  (across, down) = (near.x - dot.x, near.y - dot.y)

  if across.abs() + down.abs() > cell_size / 2 { <path class="leader" d="M0 0l{across} {down}"/> }
  <text
    class.east={across > 0}
    class.west={across < 0}
    x={if across == 0 { area.middle.x - dot.x } else { across }}
    y={area.middle.y - dot.y}
    dy="0.32em"
  >
    {name}
  </text>
}
