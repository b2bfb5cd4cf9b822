// The border, written as a walk from marker to marker.
import ../atlas/appraisal { Appraisal }
import ../atlas/sheet { Sheet }
import ../rules/edges { Corner, Heading }
import ../rules/grid { cell_at, rows }
import ../rules/survey { Survey }
import ../rules/walk { Leg, Section }
import ./amounts { km, listed }
import ./places { Names }

pub const how_to_read = "Aldory is always on the left hand, and Brevia on the right. "
  + "References are in km east and north of the map's south-west corner."

// The words for one section. `first_leg` is where its legs begin among all of the survey's.
pub data Passage { title: Text, opening: Text, legs: List<Text>, closing: Text, key first_leg: Int }

// There's a sentence for each leg. A loop is named after the enclave that it goes round, and the
// last words say whether the line has closed or left the map.
spec fn Passage.is_about(self, appraisal: Appraisal, section: Section) -> Bool {
  if @legs.size != section.legs.size { return false }
  if section.end().is_on_frame() { return @closing == "There the border leaves the map." }
  @closing == "That closes the loop." and any enclave in appraisal.survey.enclaves {
    name = Names(appraisal).pieces[enclave.head]
    section.goes_round(appraisal.survey.pieces, enclave)
      and @title == "Round {name}, {section.length().with_commas()}\u{a0}km"
  }
}

pub fn describe(appraisal: Appraisal) -> List<Passage> {
  claim result.size == appraisal.survey.sections.size
  claim every at, passage in result { passage.is_about(appraisal, appraisal.survey.sections[at]) }

  Appraisal { sheet, survey, .. } = appraisal
  names = Names(appraisal)
  var passages = List<Passage>(), first_leg = 0
  for section in survey.sections {
    passages.push(Passage {
      title: "{title(names, section)}, {km(section.length())}",
      opening: "Begin at {marker_at(survey, section.start())}.",
      legs: List.filled_by(section.legs.size, at => describe_leg(sheet, survey, section, at)),
      closing: if section.is_loop() {
        "That closes the loop."
      } else {
        "There the border leaves the map."
      },
      first_leg,
    })

    first_leg += section.legs.size
  }

  passages
}

fn title(names: Names, section: Section) -> Text {
  start = section.start()
  if not section.is_loop() {
    return "From the {side_of(start)} edge to the {side_of(section.end())}"
  }

  // A loop starts at the north-west corner of the head of the enclave that it goes round.
  head = cell_at(start.x, start.y) else panic("a loop starts inside the frame")
  "Round {names.pieces[head]}"
}

fn side_of(corner: Corner) -> Str {
  if corner.y == 0 { return "northern" }
  if corner.y == rows { return "southern" }
  if corner.x == 0 { "western" } else { "eastern" }
}

fn marker_at(survey: Survey, corner: Corner) -> Text {
  "marker {survey.markers.numbers[corner]} ({places.reference(corner)})"
}

fn describe_leg(sheet: Sheet, survey: Survey, section: Section, at: Int) -> Text {
  leg = section.legs[at]
  go = if at == 0 {
    "Go"
  } else {
    "Turn {turn(section.legs[at - 1].heading, leg.heading)} and go"
  }

  sights = landmarks(sheet, leg).map(sight => ", {sight}").join("")
  "{go} {leg.heading.name} {km(leg.length)} to {marker_at(survey, leg.to)}{sights}."
}

table turn(from: Heading, to: Heading) -> Str {
  :north | :west  => "left"
  :west  | :south => "left"
  :south | :east  => "left"
  :east  | :north => "left"
  _      | _      => "right"
}

fn landmarks(sheet: Sheet, leg: Leg) -> List<Text> {
  flanks = leg.flanks()
  crossed = sheet.roads.filter(road => flanks.any(it => road.runs_between(it.left, it.right)))
  left = flanks.filter_map(it => sheet.village_at(it.left)?.name)
  right = flanks.filter_map(it => sheet.village_at(it.right)?.name)

  var sights = List<Text>()
  if not crossed.is_empty() {
    sights.push("crossing {listed(crossed.map(it => "the {it.name}"))}")
  }

  if not left.is_empty() { sights.push("passing {listed(left)} on the left") }
  if not right.is_empty() { sights.push("passing {listed(right)} on the right") }
  sights
}
