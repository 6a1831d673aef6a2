// A game together with the farm that it's played on, and the hint that's been given for it. They're
// one value so that no handler can change one and forget the others.
import ./farm { Crank, aligns }
import ./game { Game }
import ./place { Place }
import ./solver { Hint, is_true_of }

pub type Visit {
  pub readonly place: Place,
  pub readonly game: Game,
  pub readonly hint: Hint? = none,
}
  claim @game.puzzle == @place.puzzle()
  claim @game.puzzle.has_true_par()
  // A hint never outlasts the position that it was given for.
  claim if @hint is some(hint) { is_true_of(hint, @game) }

pub fn Visit.new(place: Place) -> Visit {
  claim result.place == place and result.game.cranks.is_empty() and result.hint is none

  Visit { place, game: Game(place.puzzle()) }
}

// Returns false, and does nothing, if the game refuses the crank.
pub fn Visit.crank(edit self, crank: Crank) -> Bool {
  claim result == (old @game.status() == :playing and old @game.farm.has(crank))
  claim if not result { self == old self }
  claim if result {
    @place == old @place and @game.cranks == old @game.cranks + [crank]
  }

  claim if result { @game.farm == (old @game.farm).after(crank) }

  if not @game.crank(crank) { return false }
  @hint = none
  true
}

pub fn Visit.undo(edit self) {
  claim @place == old @place
  claim @game.cranks == (old @game.cranks)[..max(old @game.cranks.size - 1, 0)]

  @game.undo()
  @hint = none
}

pub fn Visit.restart(edit self) {
  claim @place == old @place and @game.cranks.is_empty()

  @game.restart()
  @hint = none
}

pub fn Visit.ask_for_hint(edit self) {
  require @game.status() == :playing
  claim @place == old @place and @game == old @game and @hint is not none

  @hint = solver.hint(@game)
}

// Shows a hint that has been found already.
pub fn Visit.show(edit self, hint: Hint) {
  proved require is_true_of(hint, @game)
  claim @place == old @place and @game == old @game and @hint == hint

  @hint = hint
}

// Takes back the fewest moves after which the farm can be aligned in time. That finds the hint
// there, which it returns and doesn't show.
pub fn Visit.back_to_winnable(edit self) -> Hint {
  proved require @game.is_lost()
  claim @place == old @place and @game.is_rewound_from(old @game) and @hint is none
  claim result is :next(_, _) and is_true_of(result, @game)
  claim terminates

  // It ends at the start at the latest, since every farm can be aligned from there.
  loop {
    // So a move is only ever taken back from a position that can't be won.
    invariant @game.is_lost()
    decreases @game.cranks.size

    @undo()
    found = solver.hint(@game)
    if found != :too_late { return found }
  }
}

// Goes back, and shows the hint there. It does nothing unless the game is caught, or its hint says
// that it's too late.
pub fn Visit.rewind(edit self) {
  claim if (old @game).status() == :caught or (old @hint) == :too_late {
    @place == old @place and @game.is_rewound_from(old @game) and @hint is some(:next(_, _))
  } else {
    self == old self
  }

  // Nobody loses a move from a game that they could still win, or have won.
  claim if not (old @game).is_lost() { self == old self }
  claim terminates

  if @game.status() == :caught or @hint == :too_late { @hint = @back_to_winnable() }
}

// The verdict says "it can't be done in fewer" of a win in par, and nobody can prove it wrong.
pub proof fn nobody_beats_par(visit: Visit) {
  require visit.game.status() == :aligned

  claim visit.game.cranks.size >= visit.game.puzzle.par()
}
