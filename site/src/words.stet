// What the page says about the game.

// Turbines are lettered from the far left to the near right.
pub fn name(turbine: Int) -> Text { "{Char(u8(Int('A') + turbine))}" }

expect name(0) == "A" and name(18) == "S"
