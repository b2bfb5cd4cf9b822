// Numbered markers stand wherever the border turns, and where it meets the frame of the map.
import ./edges { Corner }
import ./walk { Leg }

// Each marker's number, by where it stands. A corner that's passed twice has just one.
pub type Markers { pub readonly numbers: Map<Corner, Int> }
  // The numbers run from 1, and none is used twice.
  claim every _, number in @numbers { 1 <= number <= @numbers.size }
  claim every a, first in @numbers {
    every b, second in @numbers { a == b or first != second }
  }

// Numbers the markers in the order that the legs come to them.
pub fn Markers.new(legs: [Leg]) -> Markers {
  claim every leg in legs { result.numbers.has(leg.from) and result.numbers.has(leg.to) }
  claim every corner, _ in result.numbers {
    any leg in legs { corner == leg.from or corner == leg.to }
  }

  var markers = Markers { numbers: Map() }
  for at, next in legs {
    invariant every leg in legs[..at] {
      markers.numbers.has(leg.from) and markers.numbers.has(leg.to)
    }

    invariant every corner, _ in markers.numbers {
      any leg in legs { corner == leg.from or corner == leg.to }
    }

    markers.place(next.from)
    markers.place(next.to)
  }

  markers
}

fn Markers.place(edit self, corner: Corner) {
  if not @numbers.has(corner) { @numbers[corner] = @numbers.size + 1 }
}
