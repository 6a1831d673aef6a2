// What moves smoothly in the picture, while the game itself moves in notches.
import math { pi, tau }
import ../rules/compass { Facing, notches }
import ../rules/game { Status }
import ./weather { Weather }

pub fn yaw_of(facing: Facing) -> F64 { tau * F64(facing) / F64(notches) }

// The same angle, between minus half a turn and half a turn.
pub fn wrapped(angle: F64) -> F64 { (angle + pi).floor_mod(tau) - pi }

// One turbine's head. Its yaw is clockwise from the storm, and its spin is the angle of its blades.
pub data Head { yaw: F64, yaw_speed: F64 = 0.0, spin: F64 }

const stiffness = 190.0
const damping = 15.0
const longest_step = 0.008

// The head is on a spring, so it overshoots its notch a little and settles.
pub fn Head.swing_toward(edit self, facing: Facing, seconds: F64) {
  steps = max((seconds / longest_step).ceil().to_int_clamped(), 1)
  step = seconds / F64(steps)
  for _ in 0..steps {
    @yaw_speed += (stiffness * wrapped(yaw_of(facing) - @yaw) - damping * @yaw_speed) * step
    @yaw = wrapped(@yaw + @yaw_speed * step)
  }
}

// The blades turn briskly when they face the wind, and barely at all when they don't.
pub fn Head.turn_blades(edit self, wind: F64, seconds: F64) {
  @spin += (0.35 + wind * max(@yaw.cos(), 0.0).powi(6)) * seconds
}

pub type Motion {
  // The clock for things that move all the time, such as the waves.
  pub readonly seconds: F64 = 0.0,
  pub readonly heads: List<Head> = [],
  pub readonly weather: Weather = Weather {},
  status: Status = :playing,
  seconds_in_status: F64 = 0.0,
}

pub fn Motion.new() -> Motion { Motion {} }

pub fn Motion.follow_turbines(edit self, facings: [Facing], seconds: F64) {
  if @heads.size != facings.size {
    @heads = List.filled_by(facings.size, i => Head { yaw: 0.0, spin: F64(i) * 1.7 })
  }

  for i, facing in facings { @heads[i].swing_toward(facing, seconds) }
}

pub fn Motion.follow_weather(edit self, status: Status, progress: F64, seconds: F64) {
  @seconds_in_status = if status == @status { @seconds_in_status + seconds } else { 0.0 }
  @status = status
  @weather.drift_toward(weather.called_for(status, progress, @seconds_in_status), seconds)
}

// Moves the things that tell the player nothing, which stay still for someone who wants less
// motion.
pub fn Motion.stir(edit self, seconds: F64) {
  @seconds += seconds
  wind = @weather.wind()
  for edit head in @heads { head.turn_blades(wind, seconds) }
}

// A turbine that the squall catches off its guard shudders.
pub fn Motion.shaken(self, index: Int) -> Head {
  head = @heads[index]
  shudder = 0.14 * @weather.rain * min(head.yaw.abs(), 1.0) * (@seconds * 21.0 + F64(index)).sin()
  Head { ..head, yaw: head.yaw + shudder }
}
