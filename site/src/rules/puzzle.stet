// A farm to align, and the number of moves before its squall arrives.
import ./compass { stormward }
import ./farm { Crank, Farm, Turbine, can_align, played }
import ./wake { Pad }

// The squall waits this many moves longer than the puzzle's own solution takes.
pub const moves_past_par = 2

pub type Puzzle { pub readonly start: Farm, pub readonly solution: List<Crank> }
  // Every farm can be aligned, by cranking turbines that it has.
  claim played(@start, @solution).is_aligned()
  claim every crank in @solution { @start.has(crank) }

// Starts from an aligned farm and plays the solution backward, so there's no need to search for
// one.
pub fn Puzzle.solved_by(pads: [Pad], solution: [Crank]) -> Puzzle {
  require solution.all(crank => 0 <= crank.turbine < pads.size)
  claim result.solution == solution and result.start.turbines.size == pads.size

  aligned = Farm(pads.map(pad => Turbine { pad, facing: stormward }))
  Puzzle { start: aligned.before_all(solution), solution }
}

pub fn Puzzle.par(self) -> Int { @solution.size }

// Par can be made, and it can't be done in fewer.
pub spec fn Puzzle.has_true_par(self) -> Bool {
  can_align(@start, @solution.size) and not can_align(@start, @solution.size - 1)
}

pub fn Puzzle.moves_allowed(self) -> Int {
  // The squall never arrives before the solution can be played.
  claim result >= @solution.size

  @par() + moves_past_par
}
