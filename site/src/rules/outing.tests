import ./farm { Crank }

const a_left = Step.crank(Crank { turbine: 0, side: :left })

// Breeze 84, on its own or as the first farm of season 12, once these steps have been tried. It
// gives how many were taken, the moves that stand, and whether a hint shows.
fn after_trying(is_season: Bool, steps: [Step]) -> (Int, Int, Bool) {
  var outing: Outing = if is_season {
    :season(Season(12))
  } else {
    :farm(Visit(:wild(:breeze, 84)))
  }

  var taken = 0
  for step in steps {
    if outing.apply(step) { taken += 1 }
  }

  outing.show_paid_hint()
  (taken, outing.visit().game.cranks.size, outing.visit().hint is not none)
}

test after_trying {
  false, [a_left, a_left, :undo]                   => (3, 1, false)
  false, [a_left, a_left, :restart, :hint]         => (4, 0, true)
  false, [a_left, a_left, a_left, a_left, :rewind] => (5, 0, true)
  true, [a_left, a_left, a_left, a_left, :rewind]  => (5, 0, true)
  // With no move to take back, a free Undo still puts the hint away, but a season refuses it.
  false, [:hint, :undo]                            => (2, 0, false)
  true, [:hint, :undo]                             => (1, 0, true)
  // Only a season has a farm to go on to.
  false, [a_left, a_left, a_left, a_left, :go_on]  => (4, 4, false)
  true, [a_left, a_left, a_left, a_left, :go_on]   => (5, 0, false)
}
