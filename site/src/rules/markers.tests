import ./helpers { sketch }

fn placed(lines: [Str]) -> List<Text> {
  legs = walk.trace_border(sketch(lines)).flat_map(section => section.legs)
  Markers(legs).numbers.map((corner, number) => "{number} at {corner.x},{corner.y}")
}

expect placed([]) == []
expect placed(["###", "###"]) == ["1 at 0,2", "2 at 3,2", "3 at 3,0"]
expect placed(["", ".##"]) == ["1 at 1,1", "2 at 1,2", "3 at 3,2", "4 at 3,1"]

test "two loops that meet at a corner share its marker" {
  expect placed(["", "..#", ".#."]).size == 7
}
