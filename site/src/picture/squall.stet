// The squall: its cloud, its rain, and the rainbow that it leaves.
import browser
import math { pi }
import ./brush { Pen, at, fill_glow, fill_oval, rgb, scatter, stroke_line }
import ./camera { Point }
import ./weather { Weather }

const puffs_per_layer = 26
const curtain_streaks = 110
const raindrops = 170
const seconds_between_bolts = 4.7

// Draws the squall over the sea, with the middle of its foot at `foot`, on the horizon.
pub fn draw_cloud(pen: Pen, foot: Point, width: F64, weather: Weather, seconds: F64) {
  near = weather.nearness
  half_width = width * (0.27 + 0.55 * near)
  base = foot.y * (0.8 - 0.16 * near)
  pen.global_alpha = 1.0 - weather.rainbow
  draw_curtain(pen, foot, half_width * 0.82, base, foot.y * (0.05 + 0.4 * near), seconds)
  draw_bolt(pen, foot, half_width, base, seconds)

  // The layers go from the sunlit top of the cloud to its dark underside.
  layers = [(0xe9dfda, 0x76819b), (0xa9aec4, 0x55607b), (0x7681a0, 0x3d4762), (0x4f5a7a, 0x29314a)]
  for layer, (far_color, near_color) in layers {
    pen.begin_path()
    rise = foot.y * (0.4 + 0.4 * near) * (1.0 - F64(layer) / 3.3)
    trace_puffs(pen, at(foot.x, base), half_width, rise, layer, seconds)
    pen.fill_style = rgb(far_color).toward(rgb(near_color), near).css()
    pen.fill()
  }

  pen.global_alpha = 1.0
}

// A row of puffs that's highest and fattest in the middle.
fn trace_puffs(pen: Pen, base: Point, half_width: F64, rise: F64, layer: Int, seconds: F64) {
  for i in 0..puffs_per_layer {
    across = 2.0 * (F64(i) + 0.7 * scatter(i, layer)) / F64(puffs_per_layer) - 1.0
    bulk = max(1.0 - across * across, 0.12) * (0.6 + 0.55 * scatter(i, layer + 9))
    billow = 1.0 + 0.06 * (seconds * 0.6 + F64(i * 3 + layer)).sin()
    height = (base.y * 0.075 + rise * 0.55) * bulk * billow + base.y * 0.02
    width = max(half_width * 0.075, height * 0.95)
    center = base + at(across * half_width, -height + F64(layer))
    pen.move_to(center.x + width, center.y)
    pen.ellipse(center.x, center.y, width, height, 0, 0, 2.0 * pi)
  }
}

// The rain under the cloud, and the dark water where it lands, `reach` pixels this side of the
// horizon.
fn draw_curtain(pen: Pen, foot: Point, half_width: F64, top: F64, reach: F64, seconds: F64) {
  for spread in [1.0, 0.85, 0.7] {
    pen.begin_path()
    pen.ellipse(foot.x, foot.y, half_width * 1.25 * spread, reach * 1.7 * spread, 0, 0, pi)
    pen.fill_style = "rgb(22 40 66 / 0.14)"
    pen.fill()
  }

  for i in 0..curtain_streaks {
    across = 2.0 * (F64(i) + scatter(i, 20)) / F64(curtain_streaks) - 1.0
    depth = 1.0 - across * across
    shimmer = 0.5 + 0.5 * (seconds * 1.7 + F64(i) * 2.3).sin()
    start = at(foot.x + across * half_width, top - 4.0)
    end = at(start.x - (foot.y - top) * 0.3, foot.y + reach * depth * scatter(i, 21))
    color = rgb(0x46557a).css(opacity: depth * (0.2 + 0.16 * shimmer))
    stroke_line(pen, [start, end], half_width * 0.02 * (0.4 + scatter(i, 22)), color)
  }
}

// Lightning is small and far off, so the page never flashes.
fn draw_bolt(pen: Pen, foot: Point, half_width: F64, top: F64, seconds: F64) {
  strikes = seconds / seconds_between_bolts + 0.5
  brightness = 1.0 - strikes.floor_mod(1.0) * 12.0
  if brightness <= 0.0 { return }
  strike = strikes.to_int_clamped()
  x = foot.x + (scatter(strike, 30) - 0.5) * half_width
  drop = foot.y - top
  bolt = List.filled_by(
    7,
    i => at(x + (scatter(i, strike) - 0.5) * drop * 0.4, top + drop * F64(i) / 6.0),
  )
  fill_glow(pen, bolt[2], drop * 1.6, rgb(0xfff6d0), 0.5 * brightness)
  stroke_line(pen, bolt, 2.0, rgb(0xfffbe6).css(opacity: brightness))
}

// The rain that falls on the farm itself.
pub fn draw_rain(pen: Pen, size: Point, rain: F64, seconds: F64) {
  if rain < 0.01 { return }
  pen.begin_path()
  for i in 0..raindrops {
    fall = (scatter(i, 40) + seconds * (1.1 + 0.7 * scatter(i, 41))).floor_mod(1.0)
    drop = at(scatter(i, 42) * (size.x + 0.2 * size.y), 0.0) + at(-0.2, 1.0) * (fall * size.y)
    pen.move_to(drop.x, drop.y)
    pen.line_to(drop.x - 6.0, drop.y + 30.0)
  }

  pen.line_width = 1.3
  pen.stroke_style = rgb(0xd6e8f7).css(opacity: 0.42 * rain)
  pen.stroke()
}

// The sea is painted afterward, and hides the part that's below the horizon.
pub fn draw_rainbow(pen: Pen, foot: Point, width: F64, strength: F64) {
  if strength < 0.01 { return }
  radius = max(width * 0.36, foot.y * 0.9)
  pen.line_width = foot.y * 0.036
  for i, hex in [0xff6a5c, 0xffa94d, 0xffe66b, 0x6fe08a, 0x5cb8ff, 0xa58bff] {
    pen.begin_path()
    pen.arc(foot.x, foot.y * 0.36 + radius, radius - F64(i) * pen.line_width, pi, 0)
    pen.stroke_style = rgb(hex).css(opacity: 0.6 * strength)
    pen.stroke()
  }
}
