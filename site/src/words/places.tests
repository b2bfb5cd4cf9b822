import ../atlas/atlas { Frontier }
import ../atlas/merrow
import ../rules/brush
import ../rules/helpers { at, sketch, tangle }

expect reference(Corner { x: 3, y: 0 }) == "3\u{a0}E,\u{a0}22\u{a0}N"
expect cell_reference(at(0, 21)) == "0\u{a0}E,\u{a0}0\u{a0}N"

test "only one of a country's pieces on the rim is its mainland" {
  pieces = Pieces(sketch(["#.##"]))
  expect piece_name(merrow.map, pieces, at(2, 0)) == "Mainland Aldory"
  expect piece_name(merrow.map, pieces, at(0, 0)) == "Parcel 0\u{a0}E,\u{a0}21\u{a0}N"
}

test "a piece is named after its largest village" {
  joined = Pieces(brush.hand_over(Pieces(merrow.map.old_owners), at(26, 5)))
  expect piece_name(merrow.map, joined, joined.heads[at(24, 7)]) == "Merrow"
}

test "no two pieces have the same name" (frontier: Frontier, seed: u32) {
  pieces = Pieces(tangle(seed))
  heads = Set.of(pieces.heads).keys()
  expect Set.of(heads.map(head => piece_name(frontier.sheet(), pieces, head))).size == heads.size
}
