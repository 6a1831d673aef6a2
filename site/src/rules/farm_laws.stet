// What's proved of every cascade.
part of farm

// How many wakes, from anywhere in the farm, push the turbine at `pad` to one side.
spec fn pushes(cascade: [Outcome], pad: Pad, side: Side) -> Int {
  cascade.count(source => source.push_on(pad) == side)
}

// The cranked turbine swings the way that it's cranked. Any other swings the way that more wakes
// push it, and stays exactly as it was if they're equal.
pub proof fn wakes_decide_each_swing(farm: Farm, crank: Crank, i: Int) {
  require 0 <= i < farm.turbines.size

  spec was = farm.turbines[i]
  spec now = farm.after(crank).turbines[i].facing
  spec leftward = pushes(farm.cascade(crank), was.pad, :left)
  spec rightward = pushes(farm.cascade(crank), was.pad, :right)
  claim if i == crank.turbine { now == turned(was.facing, crank.side) }
  claim if i != crank.turbine and leftward > rightward { now == turned(was.facing, :left) }
  claim if i != crank.turbine and leftward < rightward { now == turned(was.facing, :right) }
  claim if i != crank.turbine and leftward == rightward { now == was.facing }

  // The turbines that come later in the list are no further upwind, so their wakes add nothing.
  spec cascade = farm.cascade(crank)
  prove every j in i..cascade.size { cascade[j].push_on(was.pad) is none }
  prove pushes(cascade[i..], was.pad, :left) == 0 and pushes(cascade[i..], was.pad, :right) == 0
  prove cascade == cascade[..i] + cascade[i..]
  prove leftward == pushes(cascade[..i], was.pad, :left)
  prove rightward == pushes(cascade[..i], was.pad, :right)
}

// A crank never disturbs a turbine that's beside it or upwind of it.
pub proof fn cascades_only_run_downwind(farm: Farm, crank: Crank, i: Int) {
  require 0 <= i < farm.turbines.size and 0 <= crank.turbine < farm.turbines.size
  require i != crank.turbine and farm.turbines[i].pad.row <= farm.turbines[crank.turbine].pad.row

  claim farm.after(crank).turbines[i] == farm.turbines[i]

  missed_upwind(farm, crank, i)
}

proof fn missed_upwind(farm: Farm, crank: Crank, i: Int) {
  require 0 <= i < farm.turbines.size and 0 <= crank.turbine < farm.turbines.size
  require i != crank.turbine and farm.turbines[i].pad.row <= farm.turbines[crank.turbine].pad.row

  claim farm.cascade(crank)[i].effect == :missed
  decreases i

  spec cascade = farm.cascade(crank)
  spec pad = farm.turbines[i].pad
  prove every j in 0..i { cascade[j].push_on(pad) is none } by {
    if j != crank.turbine { missed_upwind(farm, crank, j) }
  }
}
