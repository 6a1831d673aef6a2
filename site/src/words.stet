// What the page says about the game.
import ./rules/compass { Facing, notches_between, side_faced, stormward }
import ./rules/farm { Crank, Turbine }
import ./rules/game { Preview, Status }
import ./rules/place { Place }
import ./rules/season { Season, Step, farm_count }
import ./rules/solver { Hint }
import ./rules/tour { stops }

// Turbines are lettered from the far left to the near right.
pub fn name(turbine: Int) -> Text { "{Char(u8(Int('A') + turbine))}" }

pub fn order(crank: Crank) -> Text { "Crank {name(crank.turbine)} {crank.side.name}" }

pub fn facing(turbine: Int, facing: Facing) -> Text {
  if facing == stormward { return "{name(turbine)} faces the storm" }
  side = side_faced(facing) else return "{name(turbine)} has its back to the storm"
  "{name(turbine)} is {notches_between(facing, stormward).with_noun("notch", "notches")} {side.name}"
}

pub fn tally(turbines: [Turbine]) -> Text {
  "{turbines.count(turbine => turbine.facing == stormward)} of {turbines.size}"
}

// Such as "A, B and D".
fn names(turbines: [Int]) -> Text {
  all = turbines.map(name)
  if all.size < 2 { return all.join("") }
  "{all[..all.size - 1].join(", ")} and {all[all.size - 1]}"
}

pub fn forecast(preview: Preview) -> Text {
  turning = if preview.turning.size == 1 {
    "Only {names(preview.turning)}"
  } else {
    names(preview.turning)
  }

  if preview.held.is_empty() { return "{turning} will turn." }
  "{turning} will turn. Wakes cancel at {names(preview.held)}."
}

// `spares` is none outside a season.
pub fn hint(hint: Hint, spares: Int?) -> Text {
  match hint {
    :next(crank, 1) => "{order(crank)}, and the whole farm will face the storm."
    :next(crank, moves) => "{order(crank)}. It's the first of {moves} moves that align the farm."
    :too_late if spares == 0 =>
      "From here the farm can't be aligned in time, and no spares are left."
    :too_late if spares is some(left) and left < Step.rewind.cost() =>
      "From here the farm can't be aligned in time, and Rewind costs {Step.rewind.cost()} spares."
    :too_late => "From here the farm can't be aligned in time. Rewind to where it still can be."
  }
}

pub fn countdown(status: Status, moves_left: Int) -> Text {
  if status == :aligned { return "Full power" }
  if moves_left == 0 {
    "The squall is here"
  } else {
    "Squall in {moves_left.with_noun("move", "moves")}"
  }
}

pub fn score(moves: Int, par: Int) -> Text {
  made = moves.with_noun("move", "moves")
  if moves <= par {
    return "You did it in {made}, and it can't be done in fewer."
  }

  "You did it in {made}. It can be done in {par}."
}

// How many turbines were crooked, and what to do now. `spares` is none outside a season.
pub fn caught_verdict(turbines: [Turbine], spares: Int?) -> Text {
  crooked = turbines.count(turbine => turbine.facing != stormward)
  advice = match spares {
    none => "Rewind, or start again."
    some(0) => "Go on with no stars."
    some(_) => "Use a spare, or go on with no stars."
  }

  "{crooked.with_noun("turbine wasn't", "turbines weren't")} facing it. {advice}"
}

pub fn title(place: Place) -> Text {
  match place {
    :stop(index) => stops[index].title
    :wild(force, seed) => "{force.title} {seed}"
  }
}

pub fn subtitle(place: Place) -> Text {
  if place is :stop(index) { "Farm {index + 1} of {stops.size}" } else { "Wild farm" }
}

pub fn progress(season: Season) -> Text {
  if season.is_finished() { "Finished" } else { "Farm {season.scores.size + 1} of {farm_count}" }
}

pub fn standing(season: Season) -> Text {
  "{season.stars()} of {3 * farm_count} stars, {season.spares.with_noun("spare", "spares")} left"
}

pub fn season_lesson(season: Season) -> Text {
  if season.is_finished() {
    return "Send a friend this page's address, and they'll get the same seven farms."
  }

  "You have one try at these seven farms. Undo, Restart and Hint each cost a spare."
}

pub fn lesson(place: Place) -> Text {
  if place is :stop(index) { return stops[index].lesson }
  "Send a friend this page's address, and they'll get the very same farm."
}
