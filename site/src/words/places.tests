import ../atlas/atlas { Frontier }
import ../atlas/merrow
import ../atlas/settlements { flip }
import ../rules/brush
import ../rules/helpers { at, sketch, tangle }

expect reference(Corner { x: 3, y: 0 }) == "3\u{a0}E,\u{a0}22\u{a0}N"
expect cell_reference(at(0, 21)) == "0\u{a0}E,\u{a0}0\u{a0}N"

test "only one of a country's pieces on the rim is its mainland" {
  pieces = Pieces(sketch(["#.##"]))
  expect piece_label(merrow.map, pieces, at(2, 0)) == :own("Mainland Aldory")
  expect name_among([], piece_label(merrow.map, pieces, at(0, 0))) == "Land west of Sorel"
}

test "a piece is named after its largest village" {
  joined = Pieces(brush.hand_over(Pieces(merrow.map.old_owners), at(26, 5)))
  expect piece_label(merrow.map, joined, joined.heads[at(24, 7)]) == :own("Merrow")
}

test "no two pieces have the same name, nor two scraps, nor a scrap and an enclave" (
  frontier: Frontier,
  seed: u32,
) {
  appraisal = Appraisal(frontier.sheet(), tangle(seed))
  names = Names(appraisal)
  expect Set.of(names.pieces.values()).size == names.pieces.size
  listed = appraisal.survey.enclaves.map(it => names.pieces[it.head]) + names.scraps.values()
  expect Set.of(listed).size == listed.size
}

// The names south of Nook, once these cells of Merrow's old border have changed hands.
fn south_of_nook(cells: [(Int, Int)]) -> List<Text> {
  names = Names(Appraisal(merrow.map, flip(merrow.map.old_owners, cells)))
  all = (names.pieces.values() + names.scraps.values()).map(it => it.replace(no_break_space, " "))
  all.filter(it => it.starts_with("Land south of Nook"))
}

test "enclaves and scraps that would share a name each add their nearest cell's reference" {
  expect south_of_nook([(3, 20), (4, 20)]) == ["Land south of Nook"]
  expect south_of_nook([(1, 20), (3, 20), (4, 20)])
    == ["Land south of Nook (1 E, 1 N)", "Land south of Nook (4 E, 1 N)"]
  expect south_of_nook([(3, 20), (0, 21)])
    == ["Land south of Nook (3 E, 1 N)", "Land south of Nook (0 E, 0 N)"]
}

test "a scrap that surrounds an enclave is listed twice, and needs no reference" {
  ring = [(0, 19), (1, 19), (2, 19), (0, 20), (2, 20), (0, 21), (1, 21), (2, 21)]
  names = Names(Appraisal(merrow.map, flip(merrow.map.old_owners, ring)))
  expect names.scraps.size == 1 and names.scraps[at(0, 19)] == names.pieces[at(0, 19)]
}
