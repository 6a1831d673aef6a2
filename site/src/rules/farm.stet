// A farm, and the cascade that one crank sets off in it.
import ./compass { Facing, Side, notches_between, stormward, turned }
import ./wake { Pad }

pub data Turbine { pad: Pad, facing: Facing }

// The player's move. A turbine goes by its position in the farm's list.
pub data Crank { turbine: Int, side: Side }

// What a cascade does to one turbine. It's held if the wakes that strike it cancel.
pub type Effect = missed | held | cranked(Side) | swung(Side)

pub fn Effect.swing(self) -> Side? {
  match self {
    :cranked(side) | :swung(side) => side
    :missed | :held => none
  }
}

// One turbine's part in a cascade, and the way that it faces afterward.
pub data Outcome { pad: Pad, facing: Facing, effect: Effect }

// Only a turbine that has just swung throws a wake that's rough enough to push another.
pub fn Outcome.push_on(self, target: Pad) -> Side? {
  if @effect.swing() is none { return none }
  wake.push(@pad, @facing, target)
}

// The turbines are listed from upwind to downwind, so one pass settles a whole cascade.
pub type Farm { pub readonly turbines: List<Turbine> }
  claim every later in 0..@turbines.size {
    every earlier in 0..later { @turbines[earlier].pad.row <= @turbines[later].pad.row }
  }

pub fn Farm.new(turbines: [Turbine]) -> Farm {
  Farm { turbines: turbines.sorted_by(turbine => turbine.pad.row) }
}

pub fn Farm.is_aligned(self) -> Bool { @turbines.all(turbine => turbine.facing == stormward) }

// What happens to the turbine at `pad`, which is next in the list after those in `upwind`.
pub fn effect_on(pad: Pad, upwind: [Outcome], crank: Crank) -> Effect {
  if crank.turbine == upwind.size { return :cranked(crank.side) }
  leftward = upwind.count(source => source.push_on(pad) == :left)
  rightward = upwind.count(source => source.push_on(pad) == :right)
  if leftward > rightward { return :swung(:left) }
  if rightward > leftward { return :swung(:right) }
  if leftward > 0 { :held } else { :missed }
}

pub fn after_swing(facing: Facing, swing: Side?) -> Facing {
  side = swing else return facing
  turned(facing, side)
}

// What a crank would do to each turbine.
pub fn Farm.cascade(self, crank: Crank) -> List<Outcome> {
  claim result.size == @turbines.size
  claim every i, outcome in result {
    outcome.pad == @turbines[i].pad
      and outcome.effect == effect_on(outcome.pad, result[..i], crank)
      and outcome.facing == after_swing(@turbines[i].facing, outcome.effect.swing())
  }

  var outcomes = List<Outcome>()
  for turbine in @turbines {
    effect = effect_on(turbine.pad, outcomes, crank)
    facing = after_swing(turbine.facing, effect.swing())
    outcomes.push(Outcome { pad: turbine.pad, facing, effect })
  }

  outcomes
}

// The farm once a crank's cascade is over.
pub fn Farm.after(self, crank: Crank) -> Farm {
  claim result.turbines.size == @turbines.size

  // No turbine swings more than one notch, however many wakes strike it.
  claim every i, turbine in result.turbines {
    turbine.pad == @turbines[i].pad and notches_between(turbine.facing, @turbines[i].facing) <= 1
  }

  Farm { turbines: @cascade(crank).map(it => Turbine { pad: it.pad, facing: it.facing }) }
}

// How many wakes, from anywhere in the farm, push the turbine at `pad` to one side.
spec fn pushes(cascade: [Outcome], pad: Pad, side: Side) -> Int {
  cascade.count(source => source.push_on(pad) == side)
}

// The cranked turbine swings the way that it's cranked. Any other swings the way that more wakes
// push it, and stays exactly as it was if they're equal.
pub proof fn wakes_decide_each_swing(farm: Farm, crank: Crank, i: Int) {
  require 0 <= i < farm.turbines.size

  spec was = farm.turbines[i]
  spec now = farm.after(crank).turbines[i].facing
  spec leftward = pushes(farm.cascade(crank), was.pad, :left)
  spec rightward = pushes(farm.cascade(crank), was.pad, :right)
  claim if i == crank.turbine { now == turned(was.facing, crank.side) }
  claim if i != crank.turbine and leftward > rightward { now == turned(was.facing, :left) }
  claim if i != crank.turbine and leftward < rightward { now == turned(was.facing, :right) }
  claim if i != crank.turbine and leftward == rightward { now == was.facing }

  // The turbines that come later in the list are no further upwind, so their wakes add nothing.
  spec cascade = farm.cascade(crank)
  prove every j in i..cascade.size { cascade[j].push_on(was.pad) is none }
  prove pushes(cascade[i..], was.pad, :left) == 0 and pushes(cascade[i..], was.pad, :right) == 0
  prove cascade == cascade[..i] + cascade[i..]
  prove leftward == pushes(cascade[..i], was.pad, :left)
  prove rightward == pushes(cascade[..i], was.pad, :right)
}

// A crank never disturbs a turbine that's beside it or upwind of it.
pub proof fn cascades_only_run_downwind(farm: Farm, crank: Crank, i: Int) {
  require 0 <= i < farm.turbines.size and 0 <= crank.turbine < farm.turbines.size
  require i != crank.turbine and farm.turbines[i].pad.row <= farm.turbines[crank.turbine].pad.row

  claim farm.after(crank).turbines[i] == farm.turbines[i]

  missed_upwind(farm, crank, i)
}

proof fn missed_upwind(farm: Farm, crank: Crank, i: Int) {
  require 0 <= i < farm.turbines.size and 0 <= crank.turbine < farm.turbines.size
  require i != crank.turbine and farm.turbines[i].pad.row <= farm.turbines[crank.turbine].pad.row

  claim farm.cascade(crank)[i].effect == :missed
  decreases i

  spec cascade = farm.cascade(crank)
  spec pad = farm.turbines[i].pad
  prove every j in 0..i { cascade[j].push_on(pad) is none } by {
    if j != crank.turbine { missed_upwind(farm, crank, j) }
  }

  prove pushes(cascade[..i], pad, :left) == 0 and pushes(cascade[..i], pad, :right) == 0
}
