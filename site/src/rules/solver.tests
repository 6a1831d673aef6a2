import ./sketches { AnyCrank, AnyFarm, sketch }
import ./tour

// Tries every list of cranks.
fn has_plan(farm: Farm, moves: Int) -> Bool {
  if farm.is_aligned() { return true }
  if moves == 0 { return false }
  for turbine in 0..farm.turbines.size {
    if Side.all.any(side => has_plan(farm.after(Crank { turbine, side }), moves - 1)) {
      return true
    }
  }

  false
}

test "an aligned farm needs no moves" { expect shortest_plan(sketch(".0.\n0.0"), 3)?.size == 0 }

test "a turbine with its back to the storm needs four moves" {
  expect shortest_plan(sketch("4"), 3) is none
  expect shortest_plan(sketch("4"), 4)?.size == 4
}

test "the obvious way turns each turbine the short way round" {
  expect obvious_moves(sketch("1.6.4")) == 1 + 2 + 4
}

test "cranking an aligned turbine away and back can beat the obvious way" {
  farm = sketch("""
    .0..
    0.0.
    ...0
    """)
  pads = farm.pads()
  there_and_back = [Crank { turbine: 0, side: :right }, Crank { turbine: 0, side: :left }]
  start = Puzzle.solved_by(pads, there_and_back).start
  expect start.turbines[0].facing == stormward and obvious_moves(start) > 2
  expect shortest_plan(start, 4) == some(there_and_back.list())
}

test "the plan aligns the farm, and no shorter one does" (
  any_farm: AnyFarm,
  solution: [AnyCrank; 3],
) {
  farm = any_farm.farm()
  pads = farm.pads()
  start = Puzzle.solved_by(pads, solution.map(it => it.in_farm(farm))).start
  plan = shortest_plan(start, 3) else panic("the solver missed a solution")
  expect start.after_all(plan).is_aligned()
  expect plan.is_empty() or not has_plan(start, plan.size - 1)
}

fn last_farm_after(crank: Crank) -> Game {
  var game = Game(tour.stops[11].puzzle())
  expect game.crank(crank)
  game
}

test "the hints win a farm that needs all six of its remaining moves" {
  var game = last_farm_after(Crank { turbine: 12, side: :left })
  for moves_left in reverse 1..=6 {
    :next(crank, moves) = hint(game) else panic("it isn't too late")
    expect moves == moves_left and game.crank(crank)
  }

  expect game.stars() == 1
}

test "a solution that wastes moves has a shortcut" {
  pads = sketch(".0.\n0.0").pads()
  (left, right) = (Crank { turbine: 1, side: :left }, Crank { turbine: 1, side: :right })
  expect has_shortcut(Puzzle.solved_by(pads, [left, right, left]))
  expect not has_shortcut(Puzzle.solved_by(pads, [left, left, left]))
}
