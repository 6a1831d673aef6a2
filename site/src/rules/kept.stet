// What a tab keeps of its game, so that a reload can bring it back.
import json { Json }
import ./destination { Address }
import ./farm { Crank }
import ./place { Place, code_reads_back }
import ./visit { Visit }

// `farm` is the code of the game's farm, and `asked_for` is what the address had for one. Only the
// moves are kept, so the rules work out the rest again.
pub data Kept { farm: Text, asked_for: Text, cranks: List<Crank> }
pub Kept is Json { is_saved = true }

// A game that's been won is kept as a fresh one.
pub fn Kept.of(visit: Visit, asked_for: Str) -> Kept {
  claim result.farm == visit.place.code() and result.asked_for == asked_for
  claim if visit.game.status() == :aligned {
    result.cranks.is_empty()
  } else {
    result.cranks == visit.game.cranks
  }

  cranks = if visit.game.status() == :aligned { [] } else { visit.game.cranks }
  Kept { farm: visit.place.code(), asked_for, cranks }
}

// How the page came to be opened. Entering the same address again counts as a reload.
pub type Entry = reload | arrival

// The game that the page opens with, outside a season. `home` is where the tour has got to.
pub fn open_at(address: Address, home: Place, kept: Kept?, entry: Entry) -> Visit {
  spec usual = address.place() else home
  spec is_same_address = kept?.asked_for == address.code
  spec may_hold_back = address.place() is none and entry == :reload and is_same_address
  claim result.hint is none

  // Only moves that were left at this very address can hold the tour back.
  claim result.place == usual or (may_hold_back and not result.game.cranks.is_empty())

  // Any moves are those that were kept for this farm. They never hand over a win, or hide the
  // notice of a new address.
  claim result.game.cranks.is_empty()
    or (kept is some(found)
      and found.is_of(result)
      and result.game.status() != :aligned
      and (is_same_address or not address.is_stray()))

  // Every unwon game that could have been left for this address does come back.
  claim every left: Visit {
    if kept is some(found)
        and found.is_of(left)
        and left.game.status() != :aligned
        and (is_same_address or not address.is_stray())
        and (left.place == usual or (may_hold_back and not left.game.cranks.is_empty())) {
      result.place == left.place and result.game == left.game
    }
  }

  place = address.place() else home
  found = kept else return Visit(place)
  if found.asked_for != address.code {
    if address.is_stray() { return Visit(place) }
  } else if entry == :reload and address.place() is none {
    visit = found.played_back(Place.from_code(found.farm) else home)
    if not visit.game.cranks.is_empty() { return visit }
  }

  found.played_back(place)
}

spec fn Kept.is_of(self, visit: Visit) -> Bool {
  @farm == visit.place.code() and @cranks == visit.game.cranks
}

// Gives a fresh game unless this is an unwon one that the rules allow at that place.
fn Kept.played_back(self, place: Place) -> Visit {
  claim result.place == place and result.hint is none
  claim result.game.cranks.is_empty() or (@is_of(result) and result.game.status() != :aligned)
  claim every left: Visit {
    if left.place == place and @is_of(left) and left.game.status() != :aligned {
      result.game == left.game
    }
  }

  fresh = Visit(place)
  if @farm != place.code() { return fresh }
  var visit = fresh
  for crank in @cranks {
    if not visit.crank(crank) { return fresh }
  }

  if visit.game.status() == :aligned { fresh } else { visit }
}

// A reload neither gives nor costs a move of an unwon game, whichever farms have stars.
pub proof fn reload_keeps_the_game(left: Visit, address: Address, home: Place) {
  require address.place() is none or address.place() == left.place

  spec kept = Kept.of(left, address.code)
  spec back = open_at(address, home, kept, :reload)
  claim json.try_decode<Kept>(json.encode(kept)) == kept
  claim if left.game.status() == :aligned or left.game.cranks.is_empty() {
    back.game.cranks.is_empty()
  } else {
    back.place == left.place and back.game == left.game
  }
}

// No game turns up on another farm, or hides the notice of a new address.
pub proof fn game_stays_behind(
  left: Visit,
  left_at: Str,
  address: Address,
  home: Place,
  entry: Entry,
) {
  spec back = open_at(address, home, Kept.of(left, left_at), entry)
  claim if back.place != left.place or (address.is_stray() and address.code != left_at) {
    back.game.cranks.is_empty()
  }
}
