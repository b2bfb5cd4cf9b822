import ./helpers { at, sketch }

test "a wide brush stops at the frame, and doesn't wrap round" {
  var owners: Territory = sketch([])
  Brush { paint: :country(:aldory), is_wide: true }.drag(
    edit owners,
    sketch([]),
    grid.spot_of(at(0, 2)),
    grid.spot_of(at(1, 2)),
  )
  expect owners == sketch(["", "###", "###", "###"])
}

test "restoring gives each cell back to its own old owner" {
  var owners: Territory = sketch([".#.#"])
  Brush { paint: :old_owner, is_wide: false }.drag(
    edit owners,
    sketch(["#.#."]),
    grid.spot_of(at(0, 0)),
    grid.spot_of(at(1, 0)),
  )
  expect owners == sketch(["#..#"])
}

expect hand_over(Pieces(sketch(["##.#"])), at(1, 0)) == sketch(["...#"])
