import ./grid { cell_count }
import ./helpers { at, sketch }
import ./ledger { Census, Plot }
import ./territory { Territory }

const lenient = Mandate { land: 99, farms: 99, residents: 999, markers: 99 }

// Each cell has two farms and ten residents, and a lane runs along the third row.
fn unmet(terms: Mandate, before: Territory, after: Territory) -> List<Term> {
  census: Census = List.filled(cell_count, Plot { farms: 2, residents: 10 })
  lane = Road.through("Lane", [at(0, 2), at(5, 2)])
  survey = Survey(after)
  cut_off = scraps.find(before, survey.pieces)
  findings = terms.judge(survey, cut_off, Ledger(census, before, after), [lane])
  findings.filter(it => not it.is_met()).map(it => it.term)
}

test "land, farms and residents are met just up to their limits, whichever country is ahead" {
  (before, after) = each((sketch(["#"]), sketch(["####"])), (sketch(["####"]), sketch(["#"])))
  exact = Mandate { ..lenient, land: 3, farms: 6, residents: 30 }
  expect unmet(exact, before, after) == []
  expect unmet(Mandate { ..exact, land: 2 }, before, after) == [:land]
  expect unmet(Mandate { ..exact, farms: 5 }, before, after) == [:farms]
  expect unmet(Mandate { ..exact, residents: 29 }, before, after) == [:residents]
}

test "in an even swap, land and farms cancel out, but residents add up" {
  strict = Mandate { ..lenient, land: 0, farms: 0, residents: 39 }
  expect unmet(strict, sketch(["####", "##.."]), sketch(["####", "..##"])) == [:residents]
}

test "one enclave, one scrap, one tangled road or one marker too many is enough to refuse" {
  expect unmet(lenient, sketch([]), sketch(["", ".#"])) == [:enclaves]
  expect unmet(lenient, sketch([]), sketch(["#"])) == [:scraps]
  expect unmet(lenient, sketch([".#"]), sketch([".#", ".#", ".#"])) == [:roads]
  expect unmet(lenient, sketch(["#"]), sketch(["#", "#", "#"])) == []
  expect unmet(Mandate { ..lenient, markers: 3 }, sketch(["#"]), sketch(["#"])) == []
  expect unmet(Mandate { ..lenient, markers: 2 }, sketch(["#"]), sketch(["#"])) == [:markers]
}
