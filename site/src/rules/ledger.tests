import ./helpers { sketch }

fn small_exchange(measure: Measure) -> Exchange {
  var census: Census = List.filled(cell_count, Plot {})
  census[0] = Plot { farms: 1, residents: 1000 }
  census[1] = Plot { farms: 2, residents: 200 }
  census[2] = Plot { residents: 30 }
  census[3] = Plot { farms: 4, residents: 4 }
  Ledger(census, sketch(["###."]), sketch(["#..#"])).of(measure)
}

expect small_exchange(:land).aldory == Account { before: 3, gains: 1, gives_up: 2, after: 2 }
expect small_exchange(:land).brevia == Account { before: 701, gains: 2, gives_up: 1, after: 702 }
expect small_exchange(:farms).aldory == Account { before: 3, gains: 4, gives_up: 2, after: 5 }
expect small_exchange(:residents).aldory.net() == -226
expect small_exchange(:residents).moved() == 234
