import ./farm { Crank }

// Makes these cranks, and then follows the hints.
fn won(place: Place, opening: [Crank] = []) -> Visit {
  var visit = Visit(place)
  for crank in opening { expect visit.crank(crank) }
  while visit.game.status() == :playing {
    visit.ask_for_hint()
    some(:next(crank, _)) = visit.hint else panic("the opening has lost the game")
    expect visit.crank(crank)
  }

  visit
}

test "the logbook keeps the tour's best scores, and resumes at the first gap" {
  one_star = won(:stop(0), opening: [Crank { turbine: 5, side: :right }])
  two_stars = won(:stop(3), opening: [Crank { turbine: 0, side: :left }])
  var logbook = Logbook()
  expect logbook.resume_at() == :stop(0)
  logbook.record(two_stars)
  logbook.record(one_star)
  expect logbook.stars(:stop(0)) == 1 and logbook.stars(:stop(3)) == 2
  logbook.record(won(:stop(0)))
  logbook.record(one_star)
  logbook.record(won(:wild(:gale, 1)))
  expect logbook.total() == 5 and logbook.best.size == 2 and logbook.resume_at() == :stop(1)
}

test "a game that isn't won records nothing" {
  var logbook = Logbook()
  logbook.record(Visit(:stop(0)))
  expect logbook == Logbook()
}

test "the hints earn every star of the tour, which then resumes at its last farm" {
  var logbook = Logbook()
  for place in all_stops() { logbook.record(won(place)) }
  expect logbook.total() == 36 and logbook.resume_at() == :stop(11)
}

// Browsers already hold logbooks in this form.
test "a score is saved under its farm's number" {
  var logbook = Logbook()
  logbook.record(won(:stop(3)))
  expect json.encode(logbook) == `{"best":{"4":3}}`
  expect json.try_decode<Logbook>(`{"best":{"4":3}}`) == logbook
}
