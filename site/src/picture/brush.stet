// Colors, and the few shapes that the picture is made of.
import browser
import math { tau }
import ./camera { Point }

pub type Pen = CanvasRenderingContext2D

pub data Color { red: F64, green: F64, blue: F64 }
pub Color is vector

pub fn rgb(hex: Int) -> Color {
  Color { red: F64(hex >> 16), green: F64((hex >> 8) & 255), blue: F64(hex & 255) }
}

pub fn Color.toward(self, other: Color, share: F64) -> Color { self + (other - self) * share }

pub fn Color.css(self, opacity: F64 = 1.0) -> Text {
  "rgb({@red.round()} {@green.round()} {@blue.round()} / {opacity.round_to(3)})"
}

// A number from 0 to 1 that looks random, and is the same in every frame.
pub fn scatter(index: Int, salt: Int) -> F64 {
  ((F64(index) * 12.9898 + F64(salt) * 78.233).sin() * 43758.5453).floor_mod(1.0)
}

pub fn trace_line(pen: Pen, points: [Point]) {
  pen.begin_path()
  for point in points { pen.line_to(point.x, point.y) }
}

pub fn stroke_line(pen: Pen, points: [Point], width: F64, color: Str) {
  trace_line(pen, points)
  pen.line_width = width
  pen.stroke_style = color
  pen.stroke()
}

pub fn fill_shape(pen: Pen, points: [Point], color: Str) {
  trace_line(pen, points)
  pen.fill_style = color
  pen.fill()
}

pub fn fill_oval(pen: Pen, center: Point, across: F64, down: F64, color: Str) {
  pen.begin_path()
  pen.ellipse(center.x, center.y, across, down, 0, 0, tau)
  pen.fill_style = color
  pen.fill()
}

pub fn fill_disc(pen: Pen, center: Point, radius: F64, color: Str) {
  fill_oval(pen, center, radius, radius, color)
}

// A light that fades out toward its edge.
pub fn fill_glow(pen: Pen, center: Point, radius: F64, color: Color, opacity: F64) {
  glow = pen.create_radial_gradient(center.x, center.y, 0, center.x, center.y, radius)
  glow.add_color_stop(0, color.css(opacity: opacity))
  glow.add_color_stop(1, color.css(opacity: 0.0))
  pen.fill_style = glow
  pen.fill_rect(center.x - radius, center.y - radius, 2.0 * radius, 2.0 * radius)
}

// Fills the whole width between two heights, with colors that blend from top to bottom.
pub fn fill_band(pen: Pen, width: F64, top: F64, bottom: F64, colors: [Text]) {
  blend = pen.create_linear_gradient(0, top, 0, bottom)
  for i, color in colors { blend.add_color_stop(F64(i) / F64(colors.size - 1), color) }
  pen.fill_style = blend
  pen.fill_rect(0, top, width, bottom - top)
}

pub fn at(x: F64, y: F64) -> Point { Point { x, y } }

// Runs `draw` with the origin moved to `origin`, and with `scale` pixels to a unit.
pub fn placed(pen: Pen, origin: Point, scale: F64, draw: fn()) {
  pen.save()
  pen.translate(origin.x, origin.y)
  pen.scale(scale, scale)
  draw()
  pen.restore()
}
