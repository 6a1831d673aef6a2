// The best score on each farm of the tour, which is kept in the browser.
import json { Json }
import ./game { Stars }
import ./place { Place, StopIndex }
import ./tour

// The scores are filed under the farms' codes.
pub data Logbook { best: Map<Text, Stars> = Map() }
pub Logbook is Json

// A farm that hasn't been aligned has no stars.
pub fn Logbook.stars(self, place: Place) -> Int { @best.get(place.code()) else 0 }

pub fn Logbook.record(edit self, place: Place, stars: Stars) {
  // No star is ever lost.
  claim every code, earned in old @best { @best.get(code) is some(now) and now >= earned }

  if place is :stop(_) and stars > @stars(place) { @best[place.code()] = stars }
}

pub fn Logbook.total(self) -> Int { all_stops().sum(place => @stars(place)) }

// The first farm of the tour that's still to be aligned, or the last if there's none.
pub fn Logbook.resume_at(self) -> Place {
  all_stops().first_where(place => @stars(place) == 0) else Place.stop(tour.stop_count - 1)
}

fn all_stops() -> List<Place> { List.filled_by(tour.stop_count, index => Place.stop(index)) }

test "the logbook keeps the tour's best scores, and resumes at the first gap" {
  var logbook = Logbook {}
  expect logbook.resume_at() == :stop(0)
  logbook.record(:stop(0), 2)
  logbook.record(:stop(0), 1)
  logbook.record(:stop(2), 1)
  logbook.record(:stop(2), 3)
  logbook.record(:wild(:gale, 1), 3)
  expect logbook.total() == 5 and logbook.best.size == 2 and logbook.resume_at() == :stop(1)
}
