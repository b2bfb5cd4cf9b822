import ./helpers { sketch, tangle }

expect write(sketch(["#.###"])) == "47" + "f".repeat(174)
expect read("f".repeat(175)) is none and read("g".repeat(176)) is none

test "a code reads back as it was written" (seed: u32) {
  expect read(write(tangle(seed))) == tangle(seed)
}
