import random
import ./compass { Side }

const solving = Crank { turbine: 0, side: :right }
const idle = Crank { turbine: 5, side: :left }

fn hinted() -> Visit {
  var visit = Visit(:stop(0))
  expect visit.crank(idle)
  visit.ask_for_hint()
  visit
}

test "a hint lasts until the farm changes" {
  var visit = hinted()
  expect not visit.crank(Crank { turbine: 7, side: :left })
  expect visit.hint == :next(solving, 2)
  match each("crank", "undo", "restart") {
    "crank" => expect visit.crank(solving)
    "undo" => visit.undo()
    else => visit.restart()
  }

  expect visit.hint is none
}

// Each order is written as in "A left".
fn after_orders(code: Str, orders: Str) -> Visit {
  var visit = Visit(Place.from_code(code) else panic("{code} names no farm"))
  for order in orders.split_text(", ") {
    side = if order.ends_with("left") { Side.left } else { Side.right }
    expect visit.crank(Crank { turbine: Int(order[0] - 'A'), side })
  }

  visit
}

// The moves that remain, and those that the hint says are needed.
fn rewound(code: Str, orders: Str) -> (Int, Int) {
  var visit = after_orders(code, orders)
  if visit.game.status() == :playing { visit.ask_for_hint() }
  visit.rewind()
  some(:next(_, moves)) = visit.hint else panic("there's no way on")
  (visit.game.cranks.size, moves)
}

test rewound {
  "12", "A left, A left, A left"                => (0, 5)
  "breeze-84", "D right, J left, J left"        => (2, 2)
  "gale-86", "C left, N left, M left, L left"   => (2, 3)
  "breeze-84", "A left, A left, A left, A left" => (0, 2)
  "1", "A left"                                 => (0, 1)
  // Only the very last move was a slip.
  "1", "F left, F right, A left"                => (2, 1)
}

test "a lost game isn't rewound until a hint has said so" {
  var visit = after_orders("1", "A left")
  visit.rewind()
  expect visit == after_orders("1", "A left")
}

// Tries every way of playing on, without the solver.
fn can_win(game: Game) -> Bool {
  if game.status() != :playing { return game.status() == :aligned }
  for turbine in 0..game.farm.turbines.size {
    for side in Side.all {
      var next = game
      if next.crank(Crank { turbine, side }) and can_win(next) { return true }
    }
  }

  false
}

test "Rewind stops where a search of every plan first finds a win, and its hints then win" {
  set_time_limit(2m)
  var rng = random.new(each(0..60))
  var visit =
    Visit(if rng.below(2) == 0 { :stop(rng.below(3)) } else { :wild(:breeze, rng.below(99)) })
  for _ in 0..=rng.below(6) {
    stray = Crank {
      turbine: rng.below(visit.game.farm.turbines.size),
      side: Side.all[rng.below(2)],
    }

    right = visit.game.puzzle.solution.get(visit.game.cranks.size) else stray
    _ = visit.crank(if rng.below(3) == 0 { right } else { stray })
  }

  if visit.game.status() == :playing { visit.ask_for_hint() }
  var expected = copy visit.game
  while not can_win(expected) { expected.undo() }
  visit.rewind()
  expect visit.game == expected
  while visit.hint is some(:next(crank, _)) {
    expect visit.crank(crank)
    if visit.game.status() == :playing { visit.ask_for_hint() }
  }

  expect visit.game.status() == :aligned
}
