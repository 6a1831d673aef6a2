// The best score on each farm of the tour, which is kept in the browser.
import json { Json }
import ./game { Stars }
import ./place { Place, StopIndex }
import ./tour
import ./visit { Visit }

// The scores are filed under the farms' codes.
pub type Logbook { best: Map<Text, Stars> = Map() }
  // No star is ever lost.
  claim every method {
    every code, earned in old @best { @best.get(code) is some(now) and now >= earned }
  }

pub Logbook is Json

pub fn Logbook.new() -> Logbook {
  claim every place: Place { result.stars(place) == 0 }

  Logbook {}
}

// A farm that hasn't been aligned has no stars.
pub fn Logbook.stars(self, place: Place) -> Int { @best.get(place.code()) else 0 }

// The visit's farm has the better of its old score and the game's, if it's on the tour. Every other
// farm's score is as it was.
pub spec fn is_recorded(was: Logbook, now: Logbook, visit: Visit) -> Bool {
  every place: Place {
    earned = if place == visit.place and place is :stop(_) { visit.game.stars() else 0 } else { 0 }
    now.stars(place) == max(was.stars(place), earned)
  }
}

// This takes a visit, and not a number of stars, so that only a score that was earned can get in.
pub fn Logbook.record(edit self, visit: Visit) {
  claim is_recorded(old self, self, visit)

  // No two farms share a code, so no other farm's score is touched.
  proof place.code_reads_back(visit.place)

  stars = visit.game.stars() else return
  if visit.place is :stop(_) and stars > @stars(visit.place) { @best[visit.place.code()] = stars }
}

pub fn Logbook.total(self) -> Int { all_stops().sum(place => @stars(place)) }

// The first farm of the tour that's still to be aligned, or the last if there's none.
pub fn Logbook.resume_at(self) -> Place {
  all_stops().first_where(place => @stars(place) == 0) else Place.stop(tour.stop_count - 1)
}

fn all_stops() -> List<Place> { List.filled_by(tour.stop_count, index => Place.stop(index)) }
