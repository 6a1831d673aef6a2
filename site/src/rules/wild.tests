import ./sketches { facings }
import ./solver { shortest_plan }

test "a wild farm has its size, and par is the fewest moves that align it" (
  force: Force,
  seed: Seed,
) {
  set_time_limit(2m)
  puzzle = generate(force, seed)
  expect Set.of(puzzle.start.pads()).size == force.turbines
  expect puzzle.par() == force.par
  expect shortest_plan(puzzle.start, force.par)?.size == force.par
}

// A link to a wild farm has to go on opening the same one.
test "a seed always gives the same farm, and the next seed gives another" {
  expect facings(generate(:breeze, 7).start) == [0, 1, 7, 0, 0, 0, 2, 7, 2, 7]
  expect generate(:breeze, 7) != generate(:breeze, 8)
}
