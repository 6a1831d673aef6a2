// What's proved of every cascade.
part of farm

// Whether a crank leaves a turbine facing another way.
pub spec fn turns(farm: Farm, crank: Crank, i: Int) -> Bool {
  0 <= i < farm.turbines.size and farm.after(crank).turbines[i].facing != farm.turbines[i].facing
}

// Just the turbines that turn throw wakes, and they throw them from their new facings.
pub proof fn only_swings_throw_wakes(farm: Farm, crank: Crank, i: Int, target: Pad) {
  require 0 <= i < farm.turbines.size

  spec now = farm.after(crank).turbines[i]
  spec pushed = farm.cascade(crank)[i].push_on(target)
  claim if turns(farm, crank, i) { pushed == wake.push(now.pad, now.facing, target) }
  claim if not turns(farm, crank, i) { pushed is none }
}

// How many wakes, from anywhere in the farm, push the turbine at `pad` to one side.
spec fn pushes(cascade: [Outcome], pad: Pad, side: Side) -> Int {
  cascade.count(source => source.push_on(pad) == side)
}

// The cranked turbine swings the way that it's cranked. Any other swings the way that more wakes
// push it, and stays exactly as it was if they're equal.
pub proof fn wakes_decide_each_swing(farm: Farm, crank: Crank, i: Int) {
  require 0 <= i < farm.turbines.size

  spec was = farm.turbines[i]
  spec now = farm.after(crank).turbines[i].facing
  spec leftward = pushes(farm.cascade(crank), was.pad, :left)
  spec rightward = pushes(farm.cascade(crank), was.pad, :right)
  claim if i == crank.turbine { now == turned(was.facing, crank.side) }
  claim if i != crank.turbine and leftward > rightward { now == turned(was.facing, :left) }
  claim if i != crank.turbine and leftward < rightward { now == turned(was.facing, :right) }
  claim if i != crank.turbine and leftward == rightward { now == was.facing }

  later_wakes_add_nothing(farm, crank, i)
}

// Whether a turbine is struck, and by as many wakes from its left as from its right.
pub spec fn wakes_cancel_at(farm: Farm, crank: Crank, i: Int) -> Bool {
  if not 0 <= i < farm.turbines.size or i == crank.turbine { return false }
  (cascade, pad) = (farm.cascade(crank), farm.turbines[i].pad)
  pushes(cascade, pad, :left) == pushes(cascade, pad, :right) and pushes(cascade, pad, :left) > 0
}

pub proof fn held_where_wakes_cancel(farm: Farm, crank: Crank, i: Int) {
  require 0 <= i < farm.turbines.size

  claim (farm.cascade(crank)[i].effect == :held) == wakes_cancel_at(farm, crank, i)

  later_wakes_add_nothing(farm, crank, i)
}

// The turbines that come later in the list are no further upwind, so their wakes miss this one.
proof fn later_wakes_add_nothing(farm: Farm, crank: Crank, i: Int) {
  require 0 <= i < farm.turbines.size

  spec cascade = farm.cascade(crank)
  spec pad = farm.turbines[i].pad
  claim pushes(cascade, pad, :left) == pushes(cascade[..i], pad, :left)
  claim pushes(cascade, pad, :right) == pushes(cascade[..i], pad, :right)

  prove every j in i..cascade.size { cascade[j].push_on(pad) is none }
}

// A crank never disturbs a turbine that's beside it or upwind of it.
pub proof fn cascades_only_run_downwind(farm: Farm, crank: Crank, i: Int) {
  require 0 <= i < farm.turbines.size and 0 <= crank.turbine < farm.turbines.size
  require i != crank.turbine and farm.turbines[i].pad.row <= farm.turbines[crank.turbine].pad.row

  claim farm.after(crank).turbines[i] == farm.turbines[i]

  missed_upwind(farm, crank, i)
}

proof fn missed_upwind(farm: Farm, crank: Crank, i: Int) {
  require 0 <= i < farm.turbines.size and 0 <= crank.turbine < farm.turbines.size
  require i != crank.turbine and farm.turbines[i].pad.row <= farm.turbines[crank.turbine].pad.row

  claim farm.cascade(crank)[i].effect == :missed
  decreases i

  spec cascade = farm.cascade(crank)
  spec pad = farm.turbines[i].pad
  prove every j in 0..i { cascade[j].push_on(pad) is none } by {
    if j != crank.turbine { missed_upwind(farm, crank, j) }
  }
}
