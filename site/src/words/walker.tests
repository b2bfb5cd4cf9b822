// Someone who has only the written walk, and uses none of the code that wrote it.
import ../rules/territory { Territory }

// Follows the sentences, checking each turn, marker and reference on the way. The edges that were
// walked have to be those of the border, each once.
pub fn expect_to_retrace(sentences: [Text], owners: Territory) {
  var place = (0, 0), facing = (0, 0)
  var markers = List<(Int, Int)>(), walked = List<(Int, Int)>()
  for sentence in sentences {
    words = sentence.replace("(", "").words().list().map(word => Text(word))
    marker_word = words.find("marker") else continue
    stated = (number(words[marker_word + 2]), number(words[marker_word + 4]))
    if words.find("km") is some(km) {
      heading = compass(words[km - 2])
      if sentence.contains("Turn left") { expect heading == (-facing.1, facing.0) }
      if sentence.contains("Turn right") { expect heading == (facing.1, -facing.0) }
      facing = heading
      for _ in 0..number(words[km - 1]) { walked.push(take_step(edit place, facing, owners)) }
      expect place == stated
    } else {
      expect words[0] == "Begin"
      place = stated
    }

    if not markers.has(place) { markers.push(place) }
    expect markers[number(words[marker_word + 1]) - 1] == place
  }

  expect walked.sorted() == border_middles(owners).sorted()
}

// Returns the middle of the edge, in half kilometers east and north.
fn take_step(edit place: (Int, Int), facing: (Int, Int), owners: Territory) -> (Int, Int) {
  (east, north) = (2 * place.0 + facing.0, 2 * place.1 + facing.1)
  expect is_aldory(owners, east - facing.1, north + facing.0)
  place = (place.0 + facing.0, place.1 + facing.1)
  (east, north)
}

fn border_middles(owners: Territory) -> List<(Int, Int)> {
  var middles = List<(Int, Int)>()
  for east in 1..64 by 2 {
    for north in 1..44 by 2 {
      here = is_aldory(owners, east, north)
      if east > 1 and is_aldory(owners, east - 2, north) != here { middles.push((east - 1, north)) }
      if north > 1 and is_aldory(owners, east, north - 2) != here {
        middles.push((east, north - 1))
      }
    }
  }

  middles
}

fn is_aldory(owners: Territory, east: Int, north: Int) -> Bool {
  owners[(21 - north / 2) * 32 + east / 2] == :aldory
}

fn number(word: Str) -> Int { word.to_int() else panic("a number was expected") }

fn compass(word: Str) -> (Int, Int) {
  match word {
    "north" => (0, 1)
    "east" => (1, 0)
    "south" => (0, -1)
    "west" => (-1, 0)
    else => panic("a heading was expected")
  }
}
