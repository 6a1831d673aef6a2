// What the player has open: one farm, where every step is free, or a season, which charges.
import ./destination { Destination }
import ./season { Season, Step }
import ./visit { Visit }

// A season holds its own visit, so nothing can undo or hint in it without paying.
pub type Outing = farm(Visit) | season(Season)

pub fn Outing.visit(self) -> read Visit {
  match self {
    :farm(visit) => visit
    :season(season) => season.visit
  }
}

pub fn Outing.destination(self) -> Destination {
  match self {
    :farm(visit) => :farm(visit.place)
    :season(season) => :season(season.number)
  }
}

// Returns false, and does nothing, if the step is refused.
pub fn Outing.apply(edit self, step: Step) -> Bool {
  claim result or self == old self
  claim @destination() == (old self).destination()
  claim if old self is :season(was) { result == was.allows(step) }
  claim if result and old self is :season(was) {
    self is :season(now) and now.steps == was.steps + [step]
  }

  // The page's claims let this off, so it cranks or rewinds only as its step says.
  claim before Visit.crank(_, made) { step == :crank(made) }
  claim Visit.crank.calls.size <= 1
  claim if step is :crank(_) and (result or old self is :farm(_)) { Visit.crank called }
  claim before Visit.back_to_winnable(_) { step == :rewind }

  match edit self {
    :farm(visit) => apply_for_free(edit visit, step)
    :season(season) => season.apply(step)
  }
}

fn apply_for_free(edit visit: Visit, step: Step) -> Bool {
  match step {
    :crank(crank) => return visit.crank(crank)
    :undo => visit.undo()
    :restart => visit.restart()
    :hint => visit.ask_for_hint()
    :rewind => visit.rewind()
    // A farm that's on its own is left by going to another address.
    :go_on => return false
  }

  true
}

// A free hint shows as soon as its step is taken, but a season's step only pays for one.
pub fn Outing.show_paid_hint(edit self) {
  if edit self is :season(season) { season.show_paid_hint() }
}
