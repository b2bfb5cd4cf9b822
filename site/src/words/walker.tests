// Someone who has only the written walk, and uses none of the code that wrote it.
import ../atlas/sheet { Sheet }
import ../rules/grid { Cell }
import ../rules/territory { Territory }
import ./gazetteer { Entry }

// What the walker takes for granted, and so what a reader has to be told.
pub const conventions = "Aldory is always on the left hand, and Brevia on the right. "
  + "References are in km east and north of the map's south-west corner."

// One kilometer. `middle` is in half kilometers east and north, and the hands are cells.
data Step { middle: (Int, Int), left: Int, right: Int }

// Follows the sentences, checking each turn, marker, reference and landmark on the way, and then
// whether the passage's title and last words are true. The edges that were walked have to be those
// of the border, each once, and each enclave has to be gone round once.
pub fn expect_to_retrace(lines: [Text], map: Sheet, owners: Territory) {
  enclaves = gazetteer.enclaves_on(map, owners)
  var markers = List<(Int, Int)>(), walked = List<(Int, Int)>(), rounded = List<Text>()
  for first, line in lines {
    if not line.starts_with("Begin at ") { continue }
    var last = first
    while is_leg(lines[last + 1]) { last += 1 }
    steps = follow(lines[first..last + 1], edit markers, map, owners)
    walked.extend(steps.map(it => it.middle))

    (start, end) = (read_marker(line).1, read_marker(lines[last]).1)
    title = lines[first - 1].cut_text(". ").1 else lines[first - 1][..]
    if start == end {
      name = enclave_within(steps, enclaves)
      expect title == "Round {name}, {steps.size.with_commas()} km"
      expect lines[last + 1] == "That closes the loop."
      rounded.push(name)
    } else {
      expect title
        == "From the {side(start)} edge to the {side(end)}, {steps.size.with_commas()} km"
      expect lines[last + 1] == "There the border leaves the map."
    }
  }

  // No leg stands outside a passage, where it wouldn't have been followed.
  for at, line in lines {
    if is_leg(line) {
      expect is_leg(lines[at - 1]) or lines[at - 1].starts_with("Begin at ")
    }
  }

  expect walked.sorted() == border_middles(owners).sorted()
  expect rounded.sorted() == enclaves.map(it => it.name).sorted()
}

fn is_leg(line: Str) -> Bool {
  line.contains(" marker ") and not line.starts_with("Begin at ")
}

// Follows one passage, from its opening to its last leg.
fn follow(
  sentences: [Text],
  edit markers: List<(Int, Int)>,
  map: Sheet,
  owners: Territory,
) -> List<Step> {
  var place = read_marker(sentences[0]).1, facing = (0, 0), steps = List<Step>()
  for at, sentence in sentences {
    if at > 0 {
      words = words_of(sentence)
      km = words.find("km") else panic("a leg has a length")
      heading = compass(words[km - 2])
      match words[..km - 2].join(" ") {
        "Go" => expect at == 1
        "Turn left and go" => expect heading == (-facing.1, facing.0)
        "Turn right and go" => expect heading == (facing.1, -facing.0)
        else => panic("a leg says which way to turn")
      }

      facing = heading
      gone = steps.size
      for _ in 0..number(words[km - 1]) { steps.push(take_step(edit place, facing, owners)) }
      expect sentence.ends_with(" N){sights(steps[gone..], map)}.")
    }

    (marker, stated) = read_marker(sentence)
    if not markers.has(place) { markers.push(place) }
    expect place == stated and markers[marker - 1] == place
  }

  steps
}

fn take_step(edit place: (Int, Int), facing: (Int, Int), owners: Territory) -> Step {
  (east, north) = (2 * place.0 + facing.0, 2 * place.1 + facing.1)
  left = cell_under(east - facing.1, north + facing.0)
  right = cell_under(east + facing.1, north - facing.0)
  expect owners[left] == :aldory and owners[right] == :brevia
  place = (place.0 + facing.0, place.1 + facing.1)
  Step { middle: (east, north), left, right }
}

fn sights(steps: [Step], map: Sheet) -> Text {
  crossed = map.roads.filter(road => steps.any(step => goes_over(road.cells, step)))
  left = steps.flat_map(step => map.villages.filter(it => it.cell == step.left))
  right = steps.flat_map(step => map.villages.filter(it => it.cell == step.right))
  phrase(", crossing ", crossed.map(it => "the {it.name}"), "")
    + phrase(", passing ", left.map(it => it.name), " on the left")
    + phrase(", passing ", right.map(it => it.name), " on the right")
}

fn goes_over(road: [Cell], step: Step) -> Bool {
  for at in 1..road.size {
    pair = (Int(road[at - 1]), Int(road[at]))
    if pair == (step.left, step.right) or pair == (step.right, step.left) { return true }
  }

  false
}

fn phrase(before: Str, names: [Text], after: Str) -> Text {
  var text = ""
  for at, name in names {
    is_last = at == names.size - 1
    text.add(if at == 0 { before } else if is_last { " and " } else { ", " })
    text.add(name)
    if is_last { text.add(after) }
  }

  text
}

// A loop has one piece on each hand all the way, and goes round the deeper of the two.
fn enclave_within(steps: [Step], enclaves: [Entry]) -> Text {
  beside = enclaves.filter(enclave => {
    steps.all(it => enclave.cells.has(it.left)) or steps.all(it => enclave.cells.has(it.right))
  })

  beside.max_by(it => it.depth)?.name else panic("this loop goes round no enclave")
}

fn side(place: (Int, Int)) -> Text {
  match place {
    (0, _) => "western"
    (32, _) => "eastern"
    (_, 0) => "southern"
    (_, 22) => "northern"
    else => panic("a line stops short of the frame")
  }
}

// The number of the marker that a sentence names, and its reference.
pub fn read_marker(sentence: Str) -> (Int, (Int, Int)) {
  words = words_of(sentence)
  at = words.find("marker") else panic("a marker was expected")
  (number(words[at + 1]), (number(words[at + 2]), number(words[at + 4])))
}

fn words_of(sentence: Str) -> List<Text> {
  sentence.replace("(", "").words().list().map(word => Text(word))
}

fn border_middles(owners: Territory) -> List<(Int, Int)> {
  var middles = List<(Int, Int)>()
  for east in 1..64 by 2 {
    for north in 1..44 by 2 {
      here = is_aldory(owners, east, north)
      if east > 1 and is_aldory(owners, east - 2, north) != here { middles.push((east - 1, north)) }
      if north > 1 and is_aldory(owners, east, north - 2) != here {
        middles.push((east, north - 1))
      }
    }
  }

  middles
}

fn is_aldory(owners: Territory, east: Int, north: Int) -> Bool {
  owners[cell_under(east, north)] == :aldory
}

fn cell_under(east: Int, north: Int) -> Int { (21 - north / 2) * 32 + east / 2 }

fn number(word: Str) -> Int { word.to_int() else panic("a number was expected") }

fn compass(word: Str) -> (Int, Int) {
  match word {
    "north" => (0, 1)
    "east" => (1, 0)
    "south" => (0, -1)
    "west" => (-1, 0)
    else => panic("a heading was expected")
  }
}
