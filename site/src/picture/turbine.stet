// One toy turbine, drawn with its foot at the origin. Lengths are in the camera's units.
import browser
import math { tau }
import ./brush { Pen, at, fill_disc, fill_glow, fill_oval, fill_shape, rgb, stroke_line }
import ./camera { Point, tilt }
import ./motion { Head }

const hub_height = 0.6
const blade_length = 0.34
const rotor_offset = 0.12

const paint = "#fbf8ef"
const shade = "#c3ccd3"
const outline = "rgb(24 48 66 / 0.55)"

// Projects a point of the head, measured from the top of the tower.
fn on_head(yaw: F64, forward: F64, right: F64, up: F64) -> Point {
  across = forward * yaw.sin() + right * yaw.cos()
  downwind = right * yaw.sin() - forward * yaw.cos()
  at(across, downwind * tilt - hub_height - up)
}

pub fn draw_shadow(pen: Pen) {
  color = "rgb(14 50 40 / 0.2)"
  fill_shape(pen, [at(-0.03, 0.03), at(0.03, -0.03), at(0.44, 0.15), at(0.42, 0.17)], color)
  fill_oval(pen, at(0.48, 0.18), 0.08, 0.03, color)
}

// A turbine glows while it's making power.
pub fn draw_halo(pen: Pen, power: F64) {
  if power > 0.01 {
    fill_glow(pen, on_head(0.0, rotor_offset, 0.0, 0.0), 0.5, rgb(0xd2fff0), 0.5 * power)
  }
}

// `trim` is the color of the tail and of the blades' tips.
pub fn draw(pen: Pen, head: Head, trim: Str) {
  is_facing_away = head.yaw.cos() > -0.05
  if is_facing_away { draw_rotor(pen, head, trim) } else { draw_tail(pen, head.yaw, trim) }
  draw_tower(pen)
  draw_nacelle(pen, head.yaw)
  if is_facing_away { draw_tail(pen, head.yaw, trim) } else { draw_rotor(pen, head, trim) }
}

fn draw_tower(pen: Pen) {
  fill_oval(pen, at(0.0, 0.0), 0.058, 0.058 * tilt, shade)
  top = -hub_height
  fill_outlined(pen, [at(-0.038, 0.0), at(-0.02, top), at(0.02, top), at(0.038, 0.0)], paint)
  fill_shape(pen, [at(0.01, 0.0), at(0.005, top), at(0.02, top), at(0.038, 0.0)], shade)
}

fn draw_nacelle(pen: Pen, yaw: F64) {
  body = [on_head(yaw, -0.09, 0.0, 0.0), on_head(yaw, 0.07, 0.0, 0.0)]
  stroke_line(pen, body, 0.108, outline)
  stroke_line(pen, body, 0.094, shade)
  stroke_line(pen, body.map(point => point + at(-0.005, -0.012)), 0.066, paint)
}

// The tail has an upright fin and a flat one, so that it shows from every side.
fn draw_tail(pen: Pen, yaw: F64, trim: Str) {
  flat = [(-0.1, 0.0), (-0.27, -0.075), (-0.24, 0.0), (-0.27, 0.075)]
  fill_outlined(pen, flat.map(it => on_head(yaw, it.0, it.1, 0.0)), trim)
  upright = [(-0.1, 0.0), (-0.23, 0.13), (-0.3, 0.13), (-0.25, 0.0)]
  fill_outlined(pen, upright.map(it => on_head(yaw, it.0, 0.0, it.1)), trim)
}

fn draw_rotor(pen: Pen, head: Head, trim: Str) {
  rim = List.filled_by(24, i => on_blade(head.yaw, tau * F64(i) / 24.0, 1.0, 0.0))
  fill_shape(pen, rim, "rgb(255 255 255 / 0.09)")

  // Each pair is a share of the blade's length, and a distance from its spine.
  blade = [(0.0, -0.014), (0.0, 0.014), (0.25, 0.046), (1.0, 0.012), (1.0, -0.01)]
  tip = [(0.74, -0.011), (0.74, 0.024), (1.0, 0.012), (1.0, -0.01)]
  for i in 0..3 {
    angle = head.spin + tau * F64(i) / 3.0
    fill_outlined(pen, blade.map(it => on_blade(head.yaw, angle, it.0, it.1)), paint)
    fill_shape(pen, tip.map(it => on_blade(head.yaw, angle, it.0, it.1)), trim)
  }

  fill_disc(pen, on_head(head.yaw, rotor_offset + 0.02, 0.0, 0.0), 0.038, trim)
}

// A blade is twisted out of the rotor's plane, so it doesn't vanish when it's seen edge-on.
fn on_blade(yaw: F64, angle: F64, along: F64, aside: F64) -> Point {
  radius = along * blade_length
  right = radius * angle.sin() + aside * angle.cos()
  up = radius * angle.cos() - aside * angle.sin()
  on_head(yaw, rotor_offset + 0.3 * aside, right, up)
}

fn fill_outlined(pen: Pen, points: [Point], color: Str) {
  stroke_line(pen, points + points[..1], 0.014, outline)
  fill_shape(pen, points, color)
}
