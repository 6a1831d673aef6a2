const solving = Crank { turbine: 0, side: :right }
const idle = Crank { turbine: 5, side: :left }

fn hinted() -> Visit {
  var visit = Visit(:stop(0))
  expect visit.crank(idle)
  visit.ask_for_hint()
  visit
}

test "a hint lasts until the farm changes" {
  var visit = hinted()
  expect not visit.crank(Crank { turbine: 7, side: :left })
  expect visit.hint == :next(solving, 2)
  match each("crank", "undo", "restart") {
    "crank" => expect visit.crank(solving)
    "undo" => visit.undo()
    else => visit.restart()
  }

  expect visit.hint is none
}
