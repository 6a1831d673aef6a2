import ./sketches { AnyCrank, AnyFarm, facings, sketch }

test "a puzzle starts where its solution has to begin" {
  pads = sketch(".0.\n0.0").pads()
  puzzle = Puzzle.solved_by(pads, [Crank { turbine: 0, side: :right }])
  expect facings(puzzle.start) == [7, 1, 7]
  expect puzzle.par() == 1 and puzzle.moves_allowed() == 3
}

test "any list of cranks aligns the puzzle that's made from it" (
  any_farm: AnyFarm,
  any_cranks: List<AnyCrank>,
) {
  farm = any_farm.farm()
  cranks = any_cranks.map(it => it.in_farm(farm))
  puzzle = Puzzle.solved_by(farm.pads(), cranks)
  expect facings(puzzle.start.after_all(cranks)) == List.filled(farm.turbines.size, 0)
}
