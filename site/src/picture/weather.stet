// The weather as it's drawn, which drifts toward what the game calls for.
import ../rules/game { Status }

// Each of these runs from 0 to 1.
pub data Weather { nearness: F64 = 0.0, rain: F64 = 0.0, power: F64 = 0.0, rainbow: F64 = 0.0 }
pub Weather is vector

// The squall takes this long to blow over a farm that's ready for it.
const seconds_to_pass = 3.5

// `progress` is the share of the moves that are gone, and `seconds` is how long the status has
// held.
pub fn called_for(status: Status, progress: F64, seconds: F64) -> Weather {
  match status {
    :playing => Weather { nearness: 0.85 * progress }
    :caught => Weather { nearness: 1.0, rain: 1.0 }
    :aligned if seconds < seconds_to_pass => Weather { nearness: 1.0, rain: 1.0, power: 1.0 }
    :aligned => Weather { power: 1.0, rainbow: 1.0 }
  }
}

pub fn Weather.drift_toward(edit self, goal: Weather, seconds: F64) {
  self += (goal - self) * (1.0 - (-1.8 * seconds).exp())
}

pub fn Weather.gloom(self) -> F64 { 0.7 * @nearness + 0.3 * @rain }

// How fast the wind turns blades that face it, in radians a second.
pub fn Weather.wind(self) -> F64 { 2.6 + 2.5 * @nearness + 5.0 * @rain + 3.0 * @power }
