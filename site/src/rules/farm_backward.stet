// Playing a farm backward, which is how puzzles are made.
part of farm

// The farm that a crank would turn into this one.
pub fn Farm.before(self, crank: Crank) -> Farm {
  claim result.turbines.size == @turbines.size
  claim result.after(crank) == self

  outcomes = @last_cascade(crank)
  turbines = outcomes.map(it => it.turbine_before())
  earlier = Farm { turbines }
  proof cascade_is_unique(earlier, crank, outcomes, outcomes.size)
  earlier
}

// A wake depends only on the facing that its turbine ends with, so a whole cascade can be read off
// the farm that it left behind.
fn Farm.last_cascade(self, crank: Crank) -> List<Outcome> {
  claim result.size == @turbines.size
  claim every i, outcome in result {
    outcome.pad == @turbines[i].pad
      and outcome.facing == @turbines[i].facing
      and outcome.effect == effect_on(outcome.pad, result[..i], crank)
  }

  var outcomes = List<Outcome>()
  for turbine in @turbines {
    effect = effect_on(turbine.pad, outcomes, crank)
    outcomes.push(Outcome { pad: turbine.pad, facing: turbine.facing, effect })
  }

  outcomes
}

fn Outcome.turbine_before(self) -> Turbine {
  claim result.pad == @pad and after_swing(result.facing, @effect.swing()) == @facing

  Turbine { pad: @pad, facing: after_swing(@facing, @effect.swing().map(side => side.opposite())) }
}

pub fn Farm.before_all(self, cranks: [Crank]) -> Farm {
  claim played(result, cranks) == self
  claim result.turbines.size == @turbines.size
  decreases cranks.size

  last = cranks.last() else return self
  @before(last).before_all(cranks[..cranks.size - 1])
}

proof fn cascade_is_unique(farm: Farm, crank: Crank, outcomes: [Outcome], count: Int) {
  require is_cascade(farm, crank, outcomes) and 0 <= count <= outcomes.size

  claim farm.cascade(crank)[..count] == outcomes[..count]
  decreases count

  if count > 0 { cascade_is_unique(farm, crank, outcomes, count - 1) }
}
