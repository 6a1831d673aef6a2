// One attempt at a puzzle.
import ./farm { Crank, Farm, can_align, played, turns, wakes_cancel_at }
import ./puzzle { Puzzle }

pub type Status = playing | aligned | caught

pub type Stars = Int where 1 <= it <= 3

pub type Game {
  pub readonly puzzle: Puzzle,
  pub readonly cranks: List<Crank>,
  pub readonly farm: Farm,
}
  claim @farm == played(@puzzle.start, @cranks)
  claim every crank in @cranks { @puzzle.start.has(crank) }
  // Nobody moves after the squall has arrived.
  claim @cranks.size <= @puzzle.moves_allowed()
  // Nor after the farm has been aligned.
  claim every made in 0..@cranks.size { not played(@puzzle.start, @cranks[..made]).is_aligned() }

pub fn Game.new(puzzle: Puzzle) -> Game {
  claim result.puzzle == puzzle and result.cranks.is_empty()

  Game { puzzle, cranks: [], farm: puzzle.start }
}

pub fn Game.moves_left(self) -> Int {
  claim result >= 0 and @cranks.size + result == @puzzle.solution.size + 2

  @puzzle.moves_allowed() - @cranks.size
}

// A farm that's aligned by the very last move is in time.
pub fn Game.status(self) -> Status {
  claim (result == :aligned) == every turbine in @farm.turbines { turbine.facing == 0 }

  // The squall arrives two moves after par.
  claim (result == :caught) == (result != :aligned and @cranks.size == @puzzle.solution.size + 2)

  if @farm.is_aligned() { return :aligned }
  if @moves_left() == 0 { :caught } else { :playing }
}

// The turbines that a crank would turn, and those at which its wakes would cancel.
pub data Preview { turning: List<Int>, held: List<Int> }

spec fn is_ascending(turbines: [Int]) -> Bool {
  every i in 1..turbines.size { turbines[i - 1] < turbines[i] }
}

pub fn Game.preview(self, crank: Crank) -> Preview {
  claim every i: Int { result.turning.has(i) == turns(@farm, crank, i) }
  claim every i: Int { result.held.has(i) == wakes_cancel_at(@farm, crank, i) }

  // No turbine is named twice, and they're named from upwind to downwind.
  claim is_ascending(result.turning) and is_ascending(result.held)

  var turning = List<Int>(), held = List<Int>()
  for i, outcome in @farm.cascade(crank) {
    invariant every j: Int { turning.has(j) == (j < i and turns(@farm, crank, j)) }
    invariant every j: Int { held.has(j) == (j < i and wakes_cancel_at(@farm, crank, j)) }
    invariant is_ascending(turning) and is_ascending(held)

    proof farm.held_where_wakes_cancel(@farm, crank, i)

    if outcome.effect.swing() is not none { turning.push(i) }
    if outcome.effect == :held { held.push(i) }
  }

  Preview { turning, held }
}

// Returns false, and does nothing, if the game is over or there's no such turbine.
pub fn Game.crank(edit self, crank: Crank) -> Bool {
  claim result == (old @status() == :playing and old @farm.has(crank))
  claim if not result { self == old self }
  claim if result { @cranks == old @cranks + [crank] and @puzzle == old @puzzle }
  claim if result { @farm == (old @farm).after(crank) }

  // The preview names the same turbines that then turn.
  claim if result {
    every i, turbine in @farm.turbines {
      (old self).preview(crank).turning.has(i) == (turbine.facing != (old @farm).turbines[i].facing)
    }
  }

  if @status() != :playing or not @farm.has(crank) { return false }
  @farm = @farm.after(crank)
  @cranks.push(crank)
  true
}

pub fn Game.undo(edit self) {
  claim @puzzle == old @puzzle and @cranks == (old @cranks)[..max(old @cranks.size - 1, 0)]

  _ = @cranks.pop()
  @farm = @puzzle.start.after_all(@cranks)
}

pub fn Game.restart(edit self) {
  claim @puzzle == old @puzzle and @cranks.is_empty()

  @cranks.clear()
  @farm = @puzzle.start
}

// Whether the farm could still be aligned in time once its first `made` moves had been made.
pub spec fn Game.was_winnable(self, made: Int) -> Bool {
  require 0 <= made <= @cranks.size

  can_align(played(@puzzle.start, @cranks[..made]), @puzzle.solution.size + 2 - made)
}

pub spec fn Game.is_lost(self) -> Bool { not can_align(@farm, @moves_left()) }

// This game has just the first moves of a lost one, and as many of them as leave it winnable.
pub spec fn Game.is_rewound_from(self, lost: Game) -> Bool {
  @puzzle == lost.puzzle
    and @cranks.size < lost.cranks.size
    and @cranks == lost.cranks[..@cranks.size]
    and not @is_lost()
    and every made in @cranks.size + 1..=lost.cranks.size { not lost.was_winnable(made) }
}

// Three stars for par, and one fewer for each move over it.
pub fn Game.stars(self) -> Stars? {
  // A farm is scored when everything faces the storm, and only then.
  claim (result is not none) == every turbine in @farm.turbines { turbine.facing == 0 }
  claim if result is some(stars) {
    over_par = @cranks.size - @puzzle.solution.size
    (stars == 3) == (over_par <= 0) and (stars == 2) == (over_par == 1)
  }

  if not @farm.is_aligned() { return none }
  3 - max(@cranks.size - @puzzle.par(), 0)
}

// A player who follows a puzzle's solution is never refused a move, and beats the squall.
pub fn solution_wins(puzzle: Puzzle) -> Bool {
  claim result

  var game = Game(puzzle)
  for i, crank in puzzle.solution {
    invariant game.puzzle == puzzle and game.cranks == puzzle.solution[..i]

    if game.status() == :aligned { return true }
    if not game.crank(crank) { return false }
  }

  game.status() == :aligned
}
