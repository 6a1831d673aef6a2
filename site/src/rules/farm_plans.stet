// What's proved of a list of cranks. A turbine depends only on those that are listed before it,
// which is what lets the solver settle them one at a time.
part of farm

// A plan aligns a farm if it cranks only turbines that the farm has, and leaves them all aligned.
pub spec fn aligns(farm: Farm, plan: [Crank]) -> Bool {
  (every crank in plan { farm.has(crank) }) and played(farm, plan).is_aligned()
}

// Whether some plan of at most this many moves aligns the farm.
pub spec fn can_align(farm: Farm, moves: Int) -> Bool {
  any plan: List<Crank> { plan.size <= moves and aligns(farm, plan) }
}

// Once a plan's first crank has been made, the rest of it aligns the farm that's left.
pub proof fn rest_aligns(farm: Farm, plan: List<Crank>) {
  require aligns(farm, plan) and not farm.is_aligned()

  claim plan.size > 0 and can_align(farm.after(plan[0]), plan.size - 1)

  played_from_the_second(farm, plan)

  // Naming the plan that does it saves the prover a search.
  prove aligns(farm.after(plan[0]), plan[1..])
}

proof fn played_from_the_second(farm: Farm, plan: [Crank]) {
  require plan.size > 0

  claim played(farm, plan) == played(farm.after(plan[0]), plan[1..])
  decreases plan.size

  if plan.size > 1 { played_from_the_second(farm, plan[..plan.size - 1]) }
}

// Two states of one farm, in which the first `count` turbines face the same ways.
pub spec fn agree_before(a: Farm, b: Farm, count: Int) -> Bool {
  a.turbines.size == b.turbines.size and every i, turbine in a.turbines {
    turbine.pad == b.turbines[i].pad and (i >= count or turbine.facing == b.turbines[i].facing)
  }
}

// They agree up to the crank's turbine, which in `b` is one notch further to the crank's side.
pub spec fn differ_by(a: Farm, b: Farm, crank: Crank) -> Bool {
  agree_before(a, b, crank.turbine)
    and a.has(crank)
    and b.turbines[crank.turbine].facing == turned(a.turbines[crank.turbine].facing, crank.side)
}

// Wherever a crank is slotted into a plan, it turns its own turbine one notch more, and changes
// none before it.
pub proof fn slotting_in(farm: Farm, first: [Crank], crank: Crank, rest: [Crank]) {
  require farm.has(crank)

  claim differ_by(played(farm, first + rest), played(farm, first + [crank] + rest), crank)
  decreases rest.size

  if rest.last() is some(last) {
    spec earlier = rest[..rest.size - 1]
    slotting_in(farm, first, crank, earlier)
    spec without = played(farm, first + earlier)
    spec within = played(farm, first + [crank] + earlier)
    difference_lasts(without, within, crank, last)
  } else {
    earlier_turbines_stay(played(farm, first), crank)
  }
}

proof fn earlier_turbines_stay(farm: Farm, crank: Crank) {
  require farm.has(crank)

  claim differ_by(farm, farm.after(crank), crank)

  prove every i in 0..crank.turbine { farm.after(crank).turbines[i] == farm.turbines[i] } by {
    cascades_only_run_downwind(farm, crank, i)
  }
}

proof fn difference_lasts(a: Farm, b: Farm, difference: Crank, crank: Crank) {
  require differ_by(a, b, difference)

  claim differ_by(a.after(crank), b.after(crank), difference)

  spec i = difference.turbine
  agreement_lasts(a, b, crank, i)
  prove a.cascade(crank)[i].effect == b.cascade(crank)[i].effect
}

proof fn agreement_lasts(a: Farm, b: Farm, crank: Crank, count: Int) {
  require agree_before(a, b, count) and 0 <= count <= a.turbines.size

  claim a.cascade(crank)[..count] == b.cascade(crank)[..count]
  claim agree_before(a.after(crank), b.after(crank), count)
  decreases count

  if count > 0 { agreement_lasts(a, b, crank, count - 1) }
}

// The plan's cranks of the first `count` turbines.
pub spec fn cranks_before(plan: [Crank], count: Int) -> [Crank] {
  plan.filter(crank => crank.turbine < count)
}

// Leaving out the cranks of later turbines changes nothing for the earlier ones.
pub proof fn leaving_out(farm: Farm, plan: [Crank], count: Int) {
  require (every crank in plan { farm.has(crank) }) and 0 <= count <= farm.turbines.size

  claim agree_before(played(farm, cranks_before(plan, count)), played(farm, plan), count)
  decreases plan.size

  if plan.last() is some(last) {
    spec earlier = plan[..plan.size - 1]
    leaving_out(farm, earlier, count)
    if last.turbine < count {
      agreement_lasts(
        played(farm, cranks_before(earlier, count)),
        played(farm, earlier),
        last,
        count,
      )
    } else {
      earlier_turbines_stay(played(farm, earlier), last)
    }
  }
}
