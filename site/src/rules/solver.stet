// Finds the shortest way to align a farm.
//
// Nothing that happens downwind affects a turbine. So the search goes down the farm one turbine at
// a time, and slots that turbine's cranks into the plan, which can't spoil the ones before it.
import ./compass { Side, notches_between, stormward, turned }
import ./farm { Crank, Farm, aligns, can_align, cranks_before, differ_by, played }
import ./game { Game }
import ./puzzle { Puzzle }

part solver_proof

// Returns none if it takes more than `most_moves`.
pub fn shortest_plan(farm: Farm, most_moves: Int) -> List<Crank>? {
  claim if result is some(plan) { aligns(farm, plan) and plan.size <= most_moves }
  claim if result is some(plan) { not can_align(farm, plan.size - 1) }
  claim (result is none) == not can_align(farm, most_moves)
  claim terminates

  blank = Draft { plan: [], ending: farm }
  for budget in 0..=most_moves {
    // The blank draft leads to every plan, so a search that fails rules out its whole budget.
    invariant not can_align(farm, budget - 1)

    if finish(farm, blank, budget) is some(plan) { return plan }
  }

  none
}

// A plan that aligns every turbine before `turbine`, and the farm that it leaves. The next crank of
// that turbine goes no earlier than `first_slot`, so that no plan is tried twice.
data Draft { plan: List<Crank>, ending: Farm, turbine: Int = 0, first_slot: Int = 0 }

spec fn is_draft(start: Farm, draft: Draft) -> Bool {
  draft.ending == played(start, draft.plan)
    and 0 <= draft.turbine <= start.turbines.size
    and 0 <= draft.first_slot <= draft.plan.size
    and (every crank in draft.plan { start.has(crank) })
    and every i in 0..draft.turbine { draft.ending.turbines[i].facing == stormward }
}

fn finish(start: Farm, draft: Draft, budget: Int) -> List<Crank>? {
  proved require is_draft(start, draft) and draft.plan.size <= budget
  claim if result is some(plan) { aligns(start, plan) and plan.size <= budget }
  claim if result is none {
    is_dead_end(start, draft.plan, draft.turbine, draft.first_slot, budget)
  }

  claim terminates
  decreases (start.turbines.size - draft.turbine, budget - draft.plan.size)

  turbine = draft.ending.turbines.get(draft.turbine) else return draft.plan
  if turbine.facing == stormward {
    next = Draft { ..draft, turbine: draft.turbine + 1, first_slot: 0 }
    if finish(start, next, budget) is some(plan) { return plan }
  }

  // Even a turbine that's aligned may be worth cranking away and back, for the sake of its wakes.
  for tried, side in Side.all {
    invariant every done in Side.all[..tried] { is_dead_side(start, draft, done, budget) }

    still_needed = notches_between(turned(turbine.facing, side), stormward)
    if draft.plan.size + 1 + still_needed > budget { continue }
    for slot in reverse draft.first_slot..=draft.plan.size {
      invariant every done in slot + 1..=draft.plan.size {
        is_dead_slot(start, draft, side, done, budget)
      }

      if finish(start, draft.with_crank(start, side, slot), budget) is some(plan) { return plan }
    }
  }

  proof exhausted_is_dead_end(start, draft, budget)
  none
}

fn Draft.with_crank(self, start: Farm, side: Side, slot: Int) -> Draft {
  proved require is_draft(start, self) and @turbine < start.turbines.size
  proved require 0 <= slot <= @plan.size
  claim is_draft(start, result) and result.turbine == @turbine and result.first_slot == slot + 1
  claim result.plan == @plan[..slot] + [Crank { turbine: @turbine, side }] + @plan[slot..]
  claim differ_by(@ending, result.ending, Crank { turbine: @turbine, side })

  crank = Crank { turbine: @turbine, side }
  var plan = @plan
  plan.insert(slot, crank)
  proof farm.slotting_in(start, @plan[..slot], crank, @plan[slot..])
  Draft { ending: start.after_all(plan), plan, turbine: @turbine, first_slot: slot + 1 }
}

// A puzzle is made from a solution, but there may be a shorter one.
pub fn has_shortcut(puzzle: Puzzle) -> Bool {
  claim result == not puzzle.has_true_par()

  shortest_plan(puzzle.start, puzzle.par() - 1) is not none
}

// The next crank of the shortest plan and that plan's length, or else the news that there's no
// time.
pub type Hint = next(crank: Crank, moves: Int) | too_late

// A hint's crank starts a shortest plan, which is as long as it says and fits in the moves left.
pub spec fn is_true_of(hint: Hint, game: Game) -> Bool {
  match hint {
    :too_late => not can_align(game.farm, game.moves_left())
    :next(crank, moves) => game.farm.has(crank)
      and 1 <= moves <= game.moves_left()
      and can_align(game.farm.after(crank), moves - 1)
      and not can_align(game.farm, moves - 1)
  }
}

pub fn hint(game: Game) -> Hint {
  require game.status() == :playing
  claim is_true_of(result, game)

  // Nobody is told to give up on a farm that can still be aligned in time, or led on in one that
  // can't.
  claim (result == :too_late) == not can_align(game.farm, game.moves_left())
  claim never panics except ["deep recursion"]

  plan = shortest_plan(game.farm, game.moves_left()) else return :too_late
  proof farm.rest_aligns(game.farm, plan)
  :next(plan[0], plan.size)
}

// How many moves it takes to do the obvious thing, which is always to crank the first crooked
// turbine toward the storm. A puzzle is more interesting if that takes longer than par.
pub fn obvious_moves(start: Farm) -> Int {
  var farm = start, moves = 0
  while farm.turbines.find_where(it => it.facing != stormward) is some(turbine) {
    side = compass.side_faced(farm.turbines[turbine].facing) else Side.right
    farm = farm.after(Crank { turbine, side: side.opposite() })
    moves += 1
  }

  moves
}
