// The dial round a turbine's foot, which shows how far it is from facing the storm.
import browser
import math { pi }
import ../rules/compass { notches }
import ./brush { Pen, at, fill_disc, fill_oval, fill_shape, stroke_line }
import ./camera { Point, tilt }
import ./motion { yaw_of }

const radius = 0.3

pub const aligned_color = "#3fe0b0"
pub const crooked_color = "#ff6150"

// The point of the ground that's this far from the foot, in the direction of this yaw.
fn toward(yaw: F64, distance: F64) -> Point { at(yaw.sin(), -yaw.cos() * tilt) * distance }

pub fn draw(pen: Pen, yaw: F64, color: Str) {
  fill_oval(pen, at(0.0, 0.025), radius, radius * tilt, "#16303c")
  fill_oval(pen, at(0.0, 0.0), radius, radius * tilt, "#28495a")
  pen.line_width = 0.018
  pen.stroke_style = color
  pen.stroke()
  for notch in 0..notches {
    fill_disc(pen, toward(yaw_of(notch), radius * 0.84), 0.011, "rgb(255 255 255 / 0.55)")
  }

  fill_shape(pen, needle(yaw), color)
}

fn needle(yaw: F64) -> List<Point> {
  [toward(yaw, radius * 1.12), toward(yaw + 0.62 * pi, 0.115), toward(yaw - 0.62 * pi, 0.115)]
}

// Text is drawn in pixels and not in units, since browsers round very small fonts.
pub fn draw_name(pen: Pen, name: Str, foot: Point, scale: F64) {
  size = max(scale * 0.125, 11.0)
  center = foot + at(0.0, radius * tilt * scale * 0.95)
  fill_disc(pen, center, size * 0.7, "#fbf8ef")
  pen.font = "700 {size.round()}px system-ui, sans-serif"
  pen.text_align = :center
  pen.text_baseline = :middle
  pen.fill_style = "#16303c"
  pen.fill_text(name, center.x, center.y + size * 0.06)
}
