import ./enclaves
import ./helpers { sketch, tangle }
import ./pieces { Pieces }

fn directions(lines: [Str]) -> List<Text> {
  trace_border(sketch(lines)).map(section => {
    legs = section.legs.map(leg => "{leg.heading.name} {leg.length}").join(", ")
    "{section.start().x},{section.start().y}: {legs}"
  })
}

expect directions([]) == []
expect directions(["###", "##"]) == ["0,2: east 2, north 1, east 1, north 1"]
expect directions(["", ".###"]) == ["1,1: south 1, east 3, north 1, west 3"]

test "cells that touch at a corner share a loop, and those that don't have one each" {
  expect directions(["", ".#.", "..#"])
    == ["1,1: south 1, east 1, south 1, east 1, north 1, west 1, north 1, west 1"]
  expect directions(["", "..#", ".#."])
    == ["2,1: south 1, east 1, north 1, west 1", "1,2: south 1, east 1, north 1, west 1"]
}

test "there's a loop for each enclave, and every other line runs from frame to frame" (seed: u32) {
  owners = tangle(seed)
  sections = trace_border(owners)
  expect sections.count(it => it.is_loop()) == enclaves.find(Pieces(owners)).size
  expect sections.all(it => it.is_loop() or (it.start().is_on_frame() and it.end().is_on_frame()))
}
