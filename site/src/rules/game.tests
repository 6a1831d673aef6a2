import ./compass { Side }
import ./sketches { AnyCrank, AnyFarm, facings, sketch }
import ./tour

const solving = Crank { turbine: 0, side: :right }
const idle_left = Crank { turbine: 3, side: :left }
const idle_right = Crank { turbine: 3, side: :right }

// One crank solves this. The last turbine has nothing behind it, so cranking it only wastes a move.
fn diamond() -> Game {
  pads = sketch(".0.\n0.0\n.0.").pads()
  Game(Puzzle.solved_by(pads, [solving]))
}

fn diamond_after(cranks: [Crank]) -> Game {
  var game = diamond()
  for crank in cranks { expect game.crank(crank) }
  game
}

test "the preview lists what turns, and where wakes cancel" {
  expect diamond().preview(solving) == Preview { turning: [0, 1, 2], held: [3] }
  expect diamond().preview(idle_left) == Preview { turning: [3], held: [] }
}

test "the preview lists every place where wakes cancel" {
  preview = Game(tour.stops[3].puzzle()).preview(Crank { turbine: 0, side: :left })
  expect preview.held == [4, 8]
}

test "a farm that's aligned in par gets three stars, and takes no more moves" {
  expect diamond().stars() is none
  var game = diamond_after([solving])
  expect game.status() == :aligned and game.stars() == 3 and game.moves_left() == 2
  expect not game.crank(idle_left)
}

test "a farm that's aligned by the last move is in time, and gets one star" {
  game = diamond_after([idle_left, idle_right, solving])
  expect game.status() == :aligned and game.stars() == 1 and game.moves_left() == 0
}

test "the squall catches a farm when the moves run out, and an undo sends it back" {
  var game = diamond_after([idle_left, idle_left, idle_left])
  expect game.status() == :caught and game.stars() is none
  expect not game.crank(solving)
  game.undo()
  expect game == diamond_after([idle_left, idle_left])
}

test "there's nothing to undo at the start, and no fifth turbine to crank" {
  var game = diamond()
  game.undo()
  expect not game.crank(Crank { turbine: each(-1, 4), side: :left })
  expect game == diamond()
}

test "the preview names the turbines that then turn" (
  any_farm: AnyFarm,
  solution: [AnyCrank; 3],
  move: AnyCrank,
) {
  farm = any_farm.farm()
  pads = farm.pads()
  var game = Game(Puzzle.solved_by(pads, solution.map(it => it.in_farm(farm))))
  (named, was) = (game.preview(move.in_farm(farm)).turning, facings(game.farm))
  if not game.crank(move.in_farm(farm)) { return }
  var changed = List<Int>()
  for i, facing in facings(game.farm) {
    if facing != was[i] { changed.push(i) }
  }

  expect named == changed
}

test "one move over par costs one star" {
  var game = Game(tour.stops[3].puzzle())
  for _ in 0..3 {
    turbine =
      facings(game.farm).find_where(facing => facing != 0) else panic("it's aligned too soon")
    side = if facings(game.farm)[turbine] < 4 { Side.left } else { Side.right }
    expect game.crank(Crank { turbine, side })
  }

  expect game.puzzle.par() == 2 and game.stars() == 2
}
