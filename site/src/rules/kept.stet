// What a tab keeps of its game, so that a reload can bring it back.
import json { Json }
import ./destination { is_stray }
import ./farm { Crank }
import ./game { Game }
import ./place { Place, code_reads_back }
import ./visit { Visit }

// `farm` is the code of the game's farm, and `asked_for` is what the address had for one. Only the
// moves are kept, so the rules work out the rest again.
pub data Kept { farm: Text, asked_for: Text, cranks: List<Crank> }
pub Kept is Json { is_saved = true }

// A game that's been won is kept as a fresh one.
pub fn Kept.of(visit: Visit, asked_for: Str) -> Kept {
  claim result.farm == visit.place.code() and result.asked_for == asked_for
  claim if visit.game.status() == :aligned {
    result.cranks.is_empty()
  } else {
    result.cranks == visit.game.cranks
  }

  cranks = if visit.game.status() == :aligned { [] } else { visit.game.cranks }
  Kept { farm: visit.place.code(), asked_for, cranks }
}

// A new address that names no farm gets a fresh game, since moves would hide its notice.
fn Kept.is_for(self, place: Place, asked_for: Str) -> Bool {
  @farm == place.code() and (@asked_for == asked_for or not is_stray(asked_for))
}

// The game that was kept, if it's an unwon one that the rules allow at this place, or else a fresh
// one.
pub fn resume(place: Place, asked_for: Str, kept: Kept?) -> Visit {
  claim result.place == place and result.hint is none

  // It makes up no move, and never hands over a win.
  claim result.game.cranks.is_empty()
    or (kept is some(found)
      and found.is_for(place, asked_for)
      and found.cranks == result.game.cranks
      and result.game.status() != :aligned)

  // Every game that could have been left here does come back.
  claim every left: Visit {
    if left.place == place
        and left.game.status() != :aligned
        and kept is some(found)
        and found.is_for(place, asked_for)
        and found.cranks == left.game.cranks {
      result.game == left.game
    }
  }

  fresh = Visit(place)
  found = kept else return fresh
  if not found.is_for(place, asked_for) { return fresh }
  var visit = fresh
  for crank in found.cranks {
    if not visit.crank(crank) { return fresh }
  }

  if visit.game.status() == :aligned { fresh } else { visit }
}

// The game that the page opens with, outside a season. `home` is where the tour has got to.
pub fn open_at(asked_for: Str, home: Place, kept: Kept?, is_reload: Bool) -> Visit {
  // Only moves that were left at this very address can hold the tour back.
  claim result.place == (Place.from_code(asked_for) else home)
    or (Place.from_code(asked_for) is none
      and is_reload
      and kept?.asked_for == asked_for
      and not result.game.cranks.is_empty())

  if Place.from_code(asked_for) is some(named) { return resume(named, asked_for, kept) }
  if is_reload and kept is some(found) and found.asked_for == asked_for {
    visit = resume(Place.from_code(found.farm) else home, asked_for, kept)
    if not visit.game.cranks.is_empty() { return visit }
  }

  resume(home, asked_for, kept)
}

// A reload loses no move of an unwon game, whatever its address and whichever farms have stars.
pub proof fn reload_loses_no_move(left: Visit, asked_for: Str, home: Place) {
  require Place.from_code(asked_for) is none or Place.from_code(asked_for) == left.place
  require left.game.status() != :aligned and not left.game.cranks.is_empty()

  spec back = open_at(asked_for, home, Kept.of(left, asked_for), true)
  claim back.place == left.place and back.game == left.game

  code_reads_back(left.place)
}

// What the page starts with at `place`, if it had last kept `left`.
spec fn reopened(left: Visit, left_at: Str, place: Place, asked_for: Str) -> Game {
  resume(place, asked_for, Kept.of(left, left_at)).game
}

// A reload neither gives nor costs a move, unless the game was won.
pub proof fn reload_keeps_the_game(left: Visit, asked_for: Str) {
  claim json.try_decode<Kept>(json.encode(Kept.of(left, asked_for))) == Kept.of(left, asked_for)
  claim if left.game.status() == :aligned {
    reopened(left, asked_for, left.place, asked_for).cranks.is_empty()
  } else {
    reopened(left, asked_for, left.place, asked_for) == left.game
  }
}

// No game turns up on another farm, or hides the notice of a new address.
pub proof fn game_stays_behind(left: Visit, left_at: Str, place: Place, asked_for: Str) {
  require place != left.place or (is_stray(asked_for) and asked_for != left_at)
  claim reopened(left, left_at, place, asked_for).cranks.is_empty()

  code_reads_back(place)
}
