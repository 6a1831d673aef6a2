// A farm, and the cascade that one crank sets off in it.
import json { Json }
import ./compass { Facing, Side, notches_between, stormward, turned }
import ./wake { Pad }

part farm_backward
part farm_laws
part farm_plans

pub data Turbine { pad: Pad, facing: Facing }

// The player's move. A turbine goes by its position in the farm's list.
pub data Crank { turbine: Int, side: Side }
pub Crank is Json

// What a cascade does to one turbine. It's held if the wakes that strike it cancel.
pub type Effect = missed | held | cranked(Side) | swung(Side)

pub fn Effect.swing(self) -> Side? {
  match self {
    :cranked(side) | :swung(side) => side
    :missed | :held => none
  }
}

// One turbine's part in a cascade, and the way that it faces afterward.
pub data Outcome { pad: Pad, facing: Facing, effect: Effect }

// Only a turbine that has just swung throws a wake that's rough enough to push another.
pub fn Outcome.push_on(self, target: Pad) -> Side? {
  if @effect.swing() is none { return none }
  wake.push(@pad, @facing, target)
}

// The turbines are listed from upwind to downwind, so one pass settles a whole cascade.
pub type Farm { pub readonly turbines: List<Turbine> }
  claim every later in 0..@turbines.size {
    every earlier in 0..later { @turbines[earlier].pad.row <= @turbines[later].pad.row }
  }

pub fn Farm.new(turbines: [Turbine]) -> Farm {
  Farm { turbines: turbines.sorted_by(turbine => turbine.pad.row) }
}

pub fn Farm.pads(self) -> List<Pad> { @turbines.map(turbine => turbine.pad) }

pub fn Farm.has(self, crank: Crank) -> Bool { 0 <= crank.turbine < @turbines.size }

pub fn Farm.is_aligned(self) -> Bool { @turbines.all(turbine => turbine.facing == stormward) }

// What happens to the turbine at `pad`, which is next in the list after those in `upwind`.
pub fn effect_on(pad: Pad, upwind: [Outcome], crank: Crank) -> Effect {
  if crank.turbine == upwind.size { return :cranked(crank.side) }
  leftward = upwind.count(source => source.push_on(pad) == :left)
  rightward = upwind.count(source => source.push_on(pad) == :right)
  if leftward > rightward { return :swung(:left) }
  if rightward > leftward { return :swung(:right) }
  if leftward > 0 { :held } else { :missed }
}

pub fn after_swing(facing: Facing, swing: Side?) -> Facing {
  side = swing else return facing
  turned(facing, side)
}

spec fn is_cascade(farm: Farm, crank: Crank, outcomes: [Outcome]) -> Bool {
  outcomes.size == farm.turbines.size and every i, outcome in outcomes {
    outcome.pad == farm.turbines[i].pad
      and outcome.effect == effect_on(outcome.pad, outcomes[..i], crank)
      and outcome.facing == after_swing(farm.turbines[i].facing, outcome.effect.swing())
  }
}

// What a crank would do to each turbine.
pub fn Farm.cascade(self, crank: Crank) -> List<Outcome> {
  claim is_cascade(self, crank, result)

  var outcomes = List<Outcome>()
  for turbine in @turbines {
    effect = effect_on(turbine.pad, outcomes, crank)
    facing = after_swing(turbine.facing, effect.swing())
    outcomes.push(Outcome { pad: turbine.pad, facing, effect })
  }

  outcomes
}

// The farm once a crank's cascade is over.
pub fn Farm.after(self, crank: Crank) -> Farm {
  claim result.turbines.size == @turbines.size

  // No turbine swings more than one notch, however many wakes strike it.
  claim every i, turbine in result.turbines {
    turbine.pad == @turbines[i].pad and notches_between(turbine.facing, @turbines[i].facing) <= 1
  }

  Farm { turbines: @cascade(crank).map(it => Turbine { pad: it.pad, facing: it.facing }) }
}

// The farm once each of these cranks has been played in turn.
pub spec fn played(farm: Farm, cranks: [Crank]) -> Farm {
  claim result.turbines.size == farm.turbines.size

  last = cranks.last() else return farm
  played(farm, cranks[..cranks.size - 1]).after(last)
}

pub fn Farm.after_all(self, cranks: [Crank]) -> Farm {
  claim result == played(self, cranks)
  claim result.turbines.size == @turbines.size

  var farm = self
  for crank in cranks { farm = farm.after(crank) }
  farm
}
