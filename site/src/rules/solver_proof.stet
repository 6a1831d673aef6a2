// Why the search misses no plan.
//
// Take any plan that aligns the farm. Leave out the cranks of the turbines that the search hasn't
// got to, and those of its current turbine that it hasn't slotted in yet. What's left is a draft
// that leads to that plan, and one of the drafts that the search tries next leads there too.
part of solver

// The cranks, without those of `turbine` that come at or after `slot`.
spec fn drafted(cranks: [Crank], turbine: Int, slot: Int) -> [Crank] {
  require 0 <= slot <= cranks.size

  cranks[..slot] + cranks_before(cranks[slot..], turbine)
}

spec fn leads_to(draft: [Crank], turbine: Int, first_slot: Int, plan: [Crank]) -> Bool {
  cranks = cranks_before(plan, turbine + 1)
  0 <= first_slot <= cranks.size and draft == drafted(cranks, turbine, first_slot)
}

// The draft leads to no plan that aligns the farm within the budget.
spec fn is_dead_end(
  start: Farm,
  draft: [Crank],
  turbine: Int,
  first_slot: Int,
  budget: Int,
) -> Bool {
  opaque
  every plan: List<Crank> {
    if plan.size <= budget and aligns(start, plan) {
      not leads_to(draft, turbine, first_slot, plan)
    }
  }
}

// Slotting this crank into the draft leads to no such plan.
spec fn is_dead_slot(start: Farm, draft: Draft, side: Side, slot: Int, budget: Int) -> Bool {
  require 0 <= slot <= draft.plan.size

  longer = draft.plan[..slot] + [Crank { turbine: draft.turbine, side }] + draft.plan[slot..]
  is_dead_end(start, longer, draft.turbine, slot + 1, budget)
}

// Either no crank to this side fits the budget, or every slot for one has been tried.
spec fn is_dead_side(start: Farm, draft: Draft, side: Side, budget: Int) -> Bool {
  require 0 <= draft.turbine < draft.ending.turbines.size and 0 <= draft.first_slot

  facing = turned(draft.ending.turbines[draft.turbine].facing, side)
  draft.plan.size + 1 + notches_between(facing, stormward) > budget
    or every slot in draft.first_slot..=draft.plan.size {
      is_dead_slot(start, draft, side, slot, budget)
    }
}

// The search gives up on a draft only when all the drafts that come next are dead ends.
spec fn is_exhausted(start: Farm, draft: Draft, budget: Int) -> Bool {
  is_draft(start, draft)
    and draft.turbine < start.turbines.size
    and is_dead_side(start, draft, :left, budget)
    and is_dead_side(start, draft, :right, budget)
    and (draft.ending.turbines[draft.turbine].facing != stormward
      or is_dead_end(start, draft.plan, draft.turbine + 1, 0, budget))
}

proof fn exhausted_is_dead_end(start: Farm, draft: Draft, budget: Int) {
  require is_exhausted(start, draft, budget)

  claim is_dead_end(start, draft.plan, draft.turbine, draft.first_slot, budget)

  prove every plan: List<Crank> {
    if plan.size <= budget and aligns(start, plan) {
      not leads_to(draft.plan, draft.turbine, draft.first_slot, plan)
    }
  } by {
    plan_is_not_missed(start, draft, budget, plan, draft.first_slot)
  }
}

// Goes along the plan from `slot`, to the next crank of the draft's turbine or to the end.
proof fn plan_is_not_missed(start: Farm, draft: Draft, budget: Int, plan: List<Crank>, slot: Int) {
  require is_exhausted(start, draft, budget) and plan.size <= budget and aligns(start, plan)
  require draft.first_slot <= slot

  claim not leads_to(draft.plan, draft.turbine, slot, plan)
  decreases max(plan.size - slot, 0)

  spec turbine = draft.turbine
  spec cranks = cranks_before(plan, turbine + 1)
  if leads_to(draft.plan, turbine, slot, plan) {
    farm.leaving_out(start, plan, turbine + 1)
    if slot == cranks.size {
      // The draft has all of this turbine's cranks, so the search went on to the next turbine.
      prove draft.plan == cranks
      first_draft_leads_to(plan, turbine + 1)
    } else {
      next_slot(cranks, turbine, slot)
      if cranks[slot].turbine < turbine {
        plan_is_not_missed(start, draft, budget, plan, slot + 1)
      } else {
        // This crank fits the budget, so the search tried it in this slot.
        spec crank = cranks[slot]
        farm.slotting_in(start, draft.plan[..slot], crank, draft.plan[slot..])
        each_notch_takes_a_crank(start, cranks, turbine, slot + 1)
      }
    }
  }
}

proof fn first_draft_leads_to(plan: [Crank], turbine: Int) {
  claim leads_to(cranks_before(plan, turbine), turbine, 0, plan)
}

proof fn next_slot(cranks: [Crank], turbine: Int, slot: Int) {
  require 0 <= slot < cranks.size

  spec draft = drafted(cranks, turbine, slot)
  spec next = drafted(cranks, turbine, slot + 1)
  claim if cranks[slot].turbine < turbine { next == draft }
  claim if cranks[slot].turbine >= turbine {
    next == draft[..slot] + [cranks[slot]] + draft[slot..]
  }
}

// A turbine that a draft leaves some notches from the storm needs that many more cranks.
proof fn each_notch_takes_a_crank(start: Farm, cranks: [Crank], turbine: Int, slot: Int) {
  require 0 <= turbine < start.turbines.size and 0 <= slot <= cranks.size
  require every crank in cranks { crank.turbine <= turbine }
  require played(start, cranks).turbines[turbine].facing == stormward

  spec draft = drafted(cranks, turbine, slot)
  claim draft.size + notches_between(played(start, draft).turbines[turbine].facing, stormward)
    <= cranks.size

  decreases cranks.size - slot

  if slot < cranks.size {
    each_notch_takes_a_crank(start, cranks, turbine, slot + 1)
    next_slot(cranks, turbine, slot)
    if cranks[slot].turbine == turbine {
      farm.slotting_in(start, draft[..slot], cranks[slot], draft[slot..])
    }
  }
}
