// What the page says about the game.
import ./rules/compass { Facing, notches_between, side_faced, stormward }
import ./rules/farm { Crank, Turbine }

// Turbines are lettered from the far left to the near right.
pub fn name(turbine: Int) -> Text { "{Char(u8(Int('A') + turbine))}" }

pub fn order(crank: Crank) -> Text { "Crank {name(crank.turbine)} {crank.side.name}" }

pub fn facing(turbine: Int, facing: Facing) -> Text {
  if facing == stormward { return "{name(turbine)} faces the storm" }
  side = side_faced(facing) else return "{name(turbine)} has its back to the storm"
  "{name(turbine)} is {notches_between(facing, stormward).with_noun("notch", "notches")} {side.name}"
}

pub fn tally(turbines: [Turbine]) -> Text {
  "{turbines.count(turbine => turbine.facing == stormward)} of {turbines.size}"
}
