import ./helpers { sketch, tangle }

expect read("#.\n#" + ".".repeat(701)) == sketch(["#.#"])
expect read(".".repeat(703)) is none and read(".".repeat(705)) is none
expect read("?" + ".".repeat(703)) is none

test "a map reads back as it was written" (seed: u32) {
  expect read(write(tangle(seed))) == tangle(seed)
}
