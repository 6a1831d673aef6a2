// The game that's being played, and what the player is doing to it.
import ./rules/farm { Crank }
import ./rules/game { Game }
import ./rules/replay { Replay }
import ./rules/tour

pub var game = Game(tour.stops[0].puzzle())

// The game takes a move at once, and this shows it happening.
pub var replay: Replay? = none

pub live turbines = @replay?.turbines() else @game.farm.turbines

// A game isn't shown as over until its last cascade is.
pub live status = if @replay is none { @game.status() } else { :playing }

pub fn crank(crank: Crank) {
  if @replay is not none { return }
  before = @game.farm
  if @game.crank(crank) { @replay = Replay(before, crank) }
}

pub fn undo() {
  @replay = none
  @game.undo()
}

pub fn restart() {
  @replay = none
  @game = Game(@game.puzzle)
}

pub fn advance(seconds: F64) {
  if edit @replay is some(replay) { replay.advance(seconds) }
  if @replay?.is_over() == true { @replay = none }
}
