// What a tab keeps of its game, so that a reload can bring it back.
import json { Json }
import ./farm { Crank }
import ./place { Place, is_stray }
import ./visit { Visit }

// `farm` is the code of the game's farm, and `asked_for` is what the address had for one. Only the
// moves are kept, so the rules work out the rest again.
pub data Kept { farm: Text, asked_for: Text, cranks: List<Crank> }
pub Kept is Json { is_saved = true }

// A game that's been won is kept as a fresh one.
pub fn Kept.of(visit: Visit, asked_for: Str) -> Kept {
  cranks = if visit.game.status() == :aligned { [] } else { visit.game.cranks }
  Kept { farm: visit.place.code(), asked_for, cranks }
}

// A new address that names no farm gets a fresh game, since moves would hide its notice.
fn Kept.is_for(self, place: Place, asked_for: Str) -> Bool {
  @farm == place.code() and (@asked_for == asked_for or not is_stray(asked_for))
}

// The game that was kept, if it's an unwon one that the rules allow at this place, or else a fresh
// one.
pub fn resume(place: Place, asked_for: Str, kept: Kept?) -> Visit {
  fresh = Visit(place)
  found = kept else return fresh
  if not found.is_for(place, asked_for) { return fresh }
  var visit = fresh
  for crank in found.cranks {
    if not visit.crank(crank) { return fresh }
  }

  if visit.game.status() == :aligned { fresh } else { visit }
}
