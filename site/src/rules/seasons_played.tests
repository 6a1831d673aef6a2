// Seasons for tests to start from.
import ./farm { Crank }
import ./season { Season, SeasonNumber }

// A season whose first farms were left with these scores, each of which is 0, 1 or 3. A hint is
// taken at the start of the first few.
pub fn scoring(number: SeasonNumber, scores: [Int], hints: Int = 0) -> Season {
  var season = Season(number)
  for i, stars in scores {
    if i < hints { expect season.apply(:hint) }

    // The last turbine's wake strikes no other.
    puzzle = copy season.visit.game.puzzle
    away = Crank { turbine: puzzle.start.turbines.size - 1, side: :left }
    cranks: List<Crank> = match stars {
      0 => List.filled(puzzle.moves_allowed(), away)
      1 => [away, Crank { ..away, side: :right }] + puzzle.solution
      else => puzzle.solution
    }

    for crank in cranks { expect season.apply(:crank(crank)) }
    expect season.apply(:go_on)
  }

  expect season.scores == scores
  season
}
