const a_left = Step.crank(Crank { turbine: 0, side: :left })
const d_right = Step.crank(Crank { turbine: 3, side: :right })
const j_left = Step.crank(Crank { turbine: 9, side: :left })

fn farms(number: SeasonNumber) -> Text {
  List.filled_by(farm_count, index => farm_of(number, index).code()).join(" ")
}

test farms {
  12    => "breeze-84 breeze-85 gale-86 gale-87 tempest-88 tempest-89 tempest-90"
  14285 => "breeze-99995 breeze-99996 gale-99997 gale-99998 tempest-99999 tempest-0 tempest-1"
}

// The farm, the moves, the spares and the stars of season 12 once these steps have been tried.
fn after_trying(steps: [Step]) -> (Int, Int, Int, Int) {
  var season = Season(12)
  for step in steps { _ = season.apply(step) }
  (season.scores.size + 1, season.visit.game.cranks.size, season.spares, season.stars())
}

test after_trying {
  // A step that does nothing is free, and a farm can't be skipped.
  [:undo, :restart, :go_on]                                     => (1, 0, 5, 0)
  [a_left, a_left, :undo]                                       => (1, 1, 4, 0)
  [a_left, a_left, :restart]                                    => (1, 0, 4, 0)
  // A hint is paid for once, until the position changes, even if it then changes back.
  [:hint, :hint, :undo, :hint]                                  => (1, 0, 4, 0)
  [:hint, a_left, :undo, :hint]                                 => (1, 0, 2, 0)
  // A win counts at once, and only once, and is final.
  [d_right, a_left, :undo, :restart, :hint, a_left]             => (1, 2, 5, 3)
  [d_right, a_left, :go_on, :go_on, :undo]                      => (2, 0, 5, 3)
  // A player who's caught can pay, or go on.
  [a_left, a_left, a_left, a_left, :hint, :undo]                => (1, 3, 4, 0)
  [a_left, a_left, a_left, a_left, :go_on]                      => (2, 0, 5, 0)
  // Rewind costs two however far it goes, and pays for its hint.
  [a_left, a_left, a_left, a_left, :rewind, :hint]              => (1, 0, 3, 0)
  [d_right, j_left, j_left, :hint, :rewind, :rewind, :hint]     => (1, 2, 2, 0)
  // It's refused until a paid hint says that it's too late, after a win, and with one spare.
  [a_left, a_left, a_left, :rewind]                             => (1, 3, 5, 0)
  [a_left, a_left, a_left, :hint, :undo, :rewind]               => (1, 2, 3, 0)
  [d_right, :hint, :rewind]                                     => (1, 1, 4, 0)
  [d_right, a_left, :rewind]                                    => (1, 2, 5, 3)
  [:hint, a_left, :hint, a_left, :hint, a_left, :hint, :rewind] => (1, 3, 1, 0)
  [:hint, a_left, :hint, a_left, a_left, :hint, :rewind]        => (1, 0, 0, 0)
}

test "the last spare buys a hint that can be shown again, and then nothing can be bought" {
  var season = Season(12)
  for _ in 0..4 { expect season.apply(a_left) and season.apply(:undo) }
  expect season.apply(:hint) and season.spares == 0
  season.show_paid_hint()
  expect season.visit.hint == :next(Crank { turbine: 3, side: :right }, 2)
  expect season.apply(a_left) and not season.apply(each(Step.undo, :restart, :hint))
  season.show_paid_hint()
  expect season.visit.hint is none
}

test "Rewind's hint waits to be shown, and isn't taken for the next position's" {
  var season = Season(12)
  for step in [a_left, a_left, a_left, a_left, :rewind] { expect season.apply(step) }
  expect season.visit.hint is none
  season.show_paid_hint()
  expect season.visit.hint == :next(Crank { turbine: 3, side: :right }, 2)
  expect season.apply(d_right) and season.apply(:hint)
  season.show_paid_hint()
  expect season.visit.hint == :next(Crank { turbine: 0, side: :left }, 1)
}

test "a perfect season has 21 stars, and takes no more steps" {
  season = perfect_season(each(0, 14285, 99999))
  expect season.scores == [3, 3, 3, 3, 3, 3, 3] and season.stars() == 21 and season.spares == 5
  expect not [a_left, :undo, :restart, :hint, :rewind, :go_on].any(step => season.allows(step))
}
