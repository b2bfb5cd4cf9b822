// What the page keeps in the browser.
import json
import ../../atlas/atlas { Frontier }
import ../../rules/territory { Territory }

// A save that has this painting on each of these sheets. It's spelled out here, and not by the
// page's own type, since it stands for what's already in people's browsers.
pub fn save_of(owners: Territory, on: [Frontier], saved_at: Str? = none) -> Text {
  drawings = Map.of(on, frontier => (Text(frontier.name), territory.write(owners)))
  time = saved_at else return json.fill(`{"drawings":?}`, drawings)
  json.fill(`{"drawings":?,"saved_at":?}`, drawings, time)
}
