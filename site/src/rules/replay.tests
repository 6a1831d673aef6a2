import ./sketches { AnyCrank, AnyFarm, sketch }

test "the rows swing one after another, starting with the one that's cranked" {
  var replay = Replay(sketch("3..\n.7.\n..7\n...7"), Crank { turbine: 1, side: :right })
  var seen = List<List<Int>>()
  while not replay.is_over() {
    facings = replay.turbines().map(turbine => Int(turbine.facing))
    if not seen.has(facings) { seen.push(facings) }
    replay.advance(0.05)
  }

  expect seen == [[3, 0, 7, 7], [3, 0, 0, 7], [3, 0, 0, 0]]
}

test "a replay ends on the farm that the rules give" (any_farm: AnyFarm, any_crank: AnyCrank) {
  farm = any_farm.farm()
  var replay = Replay(farm, any_crank.in_farm(farm))
  while not replay.is_over() { replay.advance(0.25) }
  expect replay.turbines() == farm.after(any_crank.in_farm(farm)).turbines
}
