import ./sketches { AnyCrank, AnyFarm, facings, sketch }

fn effects(farm: Farm, crank: Crank) -> List<Effect> { farm.cascade(crank).map(it => it.effect) }

test "a bent wake swings both turbines in its lane, and leaves the one beside it" {
  farm = sketch("""
    ..0..
    .0.1.
    ....6
    """)
  expect facings(farm.after(Crank { turbine: 0, side: :right })) == [1, 0, 2, 7]
}

test "a struck turbine throws its wake from its new facing" {
  farm = sketch("""
    ...7...
    ..0.7..
    .0...0.
    0......
    """)

  // The last turbine is pushed left by two wakes, and still swings only one notch.
  expect facings(farm.after(Crank { turbine: 0, side: :right })) == [0, 7, 0, 7, 1, 7]
}

test "equal wakes from opposite sides cancel, and the turbine between them throws no wake" {
  farm = sketch("""
    ..7..
    .1.7.
    ..1..
    ...0.
    """)
  crank = Crank { turbine: 0, side: :right }
  expect effects(farm, crank) == [:cranked(:right), :swung(:left), :swung(:right), :held, :missed]
  expect facings(farm.after(crank)) == [0, 0, 0, 1, 0]
}

test "two wakes from one side beat one from the other" {
  pad = Pad { row: 2, column: 2 }
  upwind = [
    Outcome { pad: Pad { row: 0, column: 0 }, facing: 1, effect: :cranked(:right) },
    Outcome { pad: Pad { row: 1, column: 1 }, facing: 0, effect: :swung(:right) },
    Outcome { pad: Pad { row: 1, column: 3 }, facing: 0, effect: :swung(:left) },
  ]

  expect effect_on(pad, upwind, Crank { turbine: 0, side: :right }) == :swung(:right)
}

// A second account of the rules, in which each turbine that swings adds its wake to a map of the
// air.
fn model(farm: Farm, crank: Crank) -> List<Int> {
  lanes = [
    [(1, -1), (1, 1)],
    [(1, 1), (2, 2)],
    [(1, 3), (2, 6)],
    [(1, 1), (2, 2)],
    [(1, -1), (1, 1)],
    [(1, -1), (2, -2)],
    [(1, -3), (2, -6)],
    [(1, -1), (2, -2)],
  ]

  var air = Map<(Int, Int), Int>(), ending = List<Int>()
  for i, turbine in farm.turbines {
    (row, column) = (Int(turbine.pad.row), Int(turbine.pad.column))
    swing = if i == crank.turbine {
      crank.side.step
    } else {
      (air.get((row, column)) else 0).clamp(-1, 1)
    }

    facing = (turbine.facing + swing).floor_mod(8)
    ending.push(facing)
    if swing == 0 { continue }
    for (down, across) in lanes[facing] {
      air.get_or_insert((row + down, column + across), 0) += across.clamp(-1, 1)
    }
  }

  ending
}

test "a cascade matches the model" (any_farm: AnyFarm, any_crank: AnyCrank) {
  farm = any_farm.farm()
  crank = any_crank.in_farm(farm)
  expect facings(farm.after(crank)) == model(farm, crank)
}
