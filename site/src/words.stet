// What the page says about the game.
import ./rules/compass { Facing, notches_between, side_faced, stormward }
import ./rules/farm { Crank, Turbine }
import ./rules/game { Preview }

// Turbines are lettered from the far left to the near right.
pub fn name(turbine: Int) -> Text { "{Char(u8(Int('A') + turbine))}" }

pub fn order(crank: Crank) -> Text { "Crank {name(crank.turbine)} {crank.side.name}" }

pub fn facing(turbine: Int, facing: Facing) -> Text {
  if facing == stormward { return "{name(turbine)} faces the storm" }
  side = side_faced(facing) else return "{name(turbine)} has its back to the storm"
  "{name(turbine)} is {notches_between(facing, stormward).with_noun("notch", "notches")} {side.name}"
}

pub fn tally(turbines: [Turbine]) -> Text {
  "{turbines.count(turbine => turbine.facing == stormward)} of {turbines.size}"
}

// Such as "A, B and D".
fn names(turbines: [Int]) -> Text {
  all = turbines.map(name)
  if all.size < 2 { return all.join("") }
  "{all[..all.size - 1].join(", ")} and {all[all.size - 1]}"
}

pub fn forecast(preview: Preview) -> Text {
  turning = if preview.turning.size == 1 {
    "Only {names(preview.turning)}"
  } else {
    names(preview.turning)
  }

  if preview.held.is_empty() { return "{turning} will turn." }
  "{turning} will turn. Wakes cancel at {names(preview.held)}."
}
