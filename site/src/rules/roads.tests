import ./helpers { at, sketch }

fn lane() -> Road { Road.through("Lane", [at(0, 0), at(3, 0), at(3, 1)]) }

expect lane().cells == [at(0, 0), at(1, 0), at(2, 0), at(3, 0), at(3, 1)]
expect lane().crossings(sketch([])) == []
expect lane().crossings(sketch(["#.##"])) == [1, 2, 4]
expect not lane().crosses_repeatedly(sketch(["##"]))
expect lane().crosses_repeatedly(sketch([".#"]))

test "a road is split into stretches at its crossings" {
  stretches = lane().stretches(sketch(["#.##"])).map(it => "{it.country.name} {it.length}")
  expect stretches == ["aldory 1", "brevia 1", "aldory 2", "brevia 1"]
}
