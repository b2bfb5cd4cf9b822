import ../rules/ledger { Exchange, Measure }

pub table measure_title(measure: Measure) -> Str {
  :land      => "Land, km²"
  :farms     => "Farms"
  :residents => "Residents"
}

// A figure stays on one line with its unit.
pub fn km(length: Int) -> Text { "{length.with_commas()}\u{a0}km" }
pub fn square_km(area: Int) -> Text { "{area.with_commas()}\u{a0}km²" }

pub fn balance(exchange: Exchange) -> Text {
  net = exchange.aldory.net()
  if net == 0 { return "Even" }
  "{if net > 0 { "Aldory" } else { "Brevia" }} +{net.abs().with_commas()}"
}

pub fn listed(names: [Text]) -> Text {
  if names.size < 2 { return names.join("") }
  "{names[..names.size - 1].join(", ")} and {names[names.size - 1]}"
}

expect listed(["Nook"]) == "Nook" and listed(["Nook", "Sorel", "Lunel"]) == "Nook, Sorel and Lunel"

pub table times(count: Int) -> Text {
  0    => "never"
  1    => "once"
  2    => "twice"
  else => "{count} times"
}
