import ../atlas/merrow
import ../rules/helpers { chessboard, sketch, tangle }
import ../rules/territory { Territory }
import ./walker

fn passages_for(owners: Territory) -> List<Passage> { describe(Appraisal(merrow.map, owners)) }

fn follow(owners: Territory) {
  lines = passages_for(owners).flat_map(it => [it.title, it.opening] + it.legs + [it.closing])
  walker.expect_to_retrace(lines.map(it => it.replace("\u{a0}", " ")), merrow.map, owners)
}

test "following the written legs retraces every border edge exactly once" (seed: u32) {
  follow(tangle(seed))
}

test "that holds with no border at all, and on a chessboard, where every edge is one" {
  follow(sketch([]))
  follow(chessboard())
}

test "a loop is named after the enclave inside it, and says that it closes" {
  passages = passages_for(sketch(["#", "..###", "..#.#", "..###"]))
  expect passages.map(it => "{it.title}: {it.closing}") == [
    "From the western edge to the northern, 2\u{a0}km: There the border leaves the map.",
    "Round Land west of Sorel (4\u{a0}E,\u{a0}18\u{a0}N), 12\u{a0}km: That closes the loop.",
    "Round Land west of Sorel (3\u{a0}E,\u{a0}19\u{a0}N), 4\u{a0}km: That closes the loop.",
  ]
}

test "a leg names the roads that it crosses and the villages beside it" {
  passages = passages_for(merrow.map.old_owners)
  expect passages[0].title.starts_with("From the southern edge to the northern, ")
  nook =
    passages.first_where(it => it.title == "Round Nook, 8\u{a0}km") else panic("Nook has a loop")
  expect nook.legs[0].ends_with(
    "(5\u{a0}E,\u{a0}4\u{a0}N), crossing the Mill Road, passing Nook on the left."
  )
  expect nook.legs[1].ends_with("(7\u{a0}E,\u{a0}4\u{a0}N).")
  expect passages.any(it => it.legs.any(leg => leg.ends_with("passing Lunel on the right.")))
}
