// What moves smoothly in the picture, while the game itself moves in notches.
import math { pi, tau }
import ../rules/compass { Facing, notches }

pub fn yaw_of(facing: Facing) -> F64 { tau * F64(facing) / F64(notches) }

// The same angle, between minus half a turn and half a turn.
pub fn wrapped(angle: F64) -> F64 { (angle + pi).floor_mod(tau) - pi }

// One turbine's head. Its yaw is clockwise from the storm, and its spin is the angle of its blades.
pub data Head { yaw: F64, yaw_speed: F64 = 0.0, spin: F64 }

const stiffness = 190.0
const damping = 15.0
const longest_step = 0.008

// The head is on a spring, so it overshoots its notch a little and settles.
pub fn Head.swing_toward(edit self, facing: Facing, seconds: F64) {
  steps = max((seconds / longest_step).ceil().to_int_clamped(), 1)
  step = seconds / F64(steps)
  for _ in 0..steps {
    @yaw_speed += (stiffness * wrapped(yaw_of(facing) - @yaw) - damping * @yaw_speed) * step
    @yaw = wrapped(@yaw + @yaw_speed * step)
  }
}

// The blades turn briskly when they face the wind, and barely at all when they don't.
pub fn Head.turn_blades(edit self, wind: F64, seconds: F64) {
  @spin += (0.35 + wind * max(@yaw.cos(), 0.0).powi(6)) * seconds
}

pub data Motion { seconds: F64 = 0.0, heads: List<Head> = [] }

pub fn Motion.advance(edit self, facings: [Facing], seconds: F64) {
  if @heads.size != facings.size {
    @heads = List.filled_by(facings.size, i => Head { yaw: 0.0, spin: F64(i) * 1.7 })
  }

  @seconds += seconds
  for i, facing in facings {
    @heads[i].swing_toward(facing, seconds)
    @heads[i].turn_blades(3.0, seconds)
  }
}
