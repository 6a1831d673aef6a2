// A cascade as it's shown, one row after another from upwind to downwind.
import ./farm { Crank, Effect, Farm, Outcome, Turbine }

const rows_per_second = 3.0

// After the last turbine is reached, its wake travels this many rows and dies away.
const rows_to_fade = 1.5

pub type Replay {
  before: Farm,
  pub readonly cascade: List<Outcome>,
  // The row that the wakes have reached.
  pub readonly front: F64,
  last_row: F64,
}
  claim @cascade.size == @before.turbines.size
  claim every i, outcome in @cascade { outcome.pad == @before.turbines[i].pad }

pub fn Replay.new(before: Farm, crank: Crank) -> Replay {
  require before.has(crank)
  claim result.before == before and result.cascade == before.cascade(crank)

  cascade = before.cascade(crank)
  first_row = before.turbines[crank.turbine].pad.row
  last = cascade.last_where(it => it.effect != :missed) else panic("the cranked turbine swings")
  Replay { before, cascade, front: F64(first_row), last_row: F64(last.pad.row) }
}

pub fn Replay.advance(edit self, seconds: F64) {
  claim @before == old @before and @cascade == old @cascade

  @front += rows_per_second * seconds
}

pub fn Replay.is_over(self) -> Bool { @front >= @last_row + rows_to_fade }

// How strongly the wakes still show, from 1 down to 0.
pub fn Replay.strength(self) -> F64 { (@last_row + rows_to_fade - @front).clamp(0.0, 1.0) }

spec fn has_ended(shown: Turbine, outcome: Outcome) -> Bool {
  shown.pad == outcome.pad and shown.facing == outcome.facing
}

// The turbines that the wakes have reached have swung, and the others haven't yet.
pub fn Replay.turbines(self) -> List<Turbine> {
  claim result.size == @cascade.size

  // Each is shown as it was or as it will end, and never any other way.
  claim every i, shown in result {
    shown == @before.turbines[i] or has_ended(shown, @cascade[i])
  }

  // None is seen to swing before one that's beside it or upwind of it.
  claim every i, shown in result {
    shown == @before.turbines[i] or every j, other in result {
      other.pad.row > shown.pad.row or has_ended(other, @cascade[j])
    }
  }

  List.filled_by(@cascade.size, i => {
    Outcome { pad, facing, .. } = @cascade[i]
    if F64(pad.row) <= @front { Turbine { pad, facing } } else { @before.turbines[i] }
  })
}
