import ../rules/markers { Markers }
import ./shapes { point_of }

// The numbers would crowd a tangled border, so they aren't always shown.
pub view MarkerStones(markers: Markers, shows_numbers: Bool) {
  for corner, number in markers.numbers key number {
    at = point_of(corner)
    <g class="marker" transform="translate({at.x} {at.y})">
      <circle r={if shows_numbers { 13 } else { 4 }}/>
      if shows_numbers { <text class.long={number > 99}>{number}</text> }
    </g>
  }
}
