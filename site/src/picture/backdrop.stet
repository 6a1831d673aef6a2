// The sky and the sea. `gloom` runs from 0 on a fine evening to 1 under the squall.
import browser
import ./brush { Pen, at, fill_band, fill_glow, rgb, scatter }
import ./camera { Point }

const wave_count = 70

pub fn draw_sky(pen: Pen, size: Point, horizon: F64, gloom: F64) {
  colors = [(0x5b93c4, 0x222c44), (0xa9cfdc, 0x46566e), (0xffe0a8, 0x9aa392)]
  fill_band(pen, size.x, 0.0, horizon + 1.0, blended(colors, gloom))
  sun = at(size.x * 0.08, horizon * 0.8)
  fill_glow(pen, sun, max(size.x * 0.4, horizon), rgb(0xffe9b8), 0.75 * (1.0 - gloom))
}

pub fn draw_sea(pen: Pen, size: Point, horizon: F64, gloom: F64, seconds: F64) {
  colors = [(0x5fa7b4, 0x3d5a68), (0x27879f, 0x214f66), (0x155e80, 0x12354d)]
  fill_band(pen, size.x, horizon, size.y, blended(colors, gloom))
  for i in 0..wave_count {
    // A wave swells and fades as it rolls toward the viewer, and then starts again.
    age = (scatter(i, 3) + seconds * 0.13).floor_mod(1.0)
    nearness = (scatter(i, 4) * 0.92 + age * 0.08).pow(1.6)
    (x, y) = (scatter(i, 5) * size.x, horizon + nearness * (size.y - horizon))
    half = (5.0 + 20.0 * nearness) * (1.0 + 0.4 * gloom)
    pen.begin_path()
    pen.move_to(x - half, y)
    pen.quadratic_curve_to(x - half * 0.3, y, x, y - half * (0.14 + 0.16 * gloom))
    pen.quadratic_curve_to(x + half * 0.3, y, x + half, y)
    pen.line_width = 1.0 + 1.4 * nearness
    pen.stroke_style = rgb(0xe8fbff).css(opacity: (1.2 + gloom) * age * (1.0 - age))
    pen.stroke()
  }
}

// Each pair has a color for fine weather, and one for foul.
fn blended(pairs: [(Int, Int)], gloom: F64) -> List<Text> {
  pairs.map(((fine, foul)) => rgb(fine).toward(rgb(foul), gloom).css())
}
