// The dial round a turbine's foot, which shows how far it is from facing the storm.
import browser
import math { pi }
import ../rules/compass { Facing, Side, notches, stormward }
import ./brush { Pen, at, fill_disc, fill_oval, fill_shape, stroke_line }
import ./camera { Point, tilt }
import ./motion { yaw_of }
import ./wakes { color_of }

const radius = 0.3
const needle_length = radius * 1.12
const thickness = 0.025
const rim_width = 0.018

const ink = "#16303c"
const paper = "#fbf8ef"

pub fn color_for(facing: Facing) -> Str {
  if facing == stormward { "#3fe0b0" } else { "#ff6150" }
}

// The point of the ground that's this far from the foot, in the direction of this yaw.
fn toward(yaw: F64, distance: F64) -> Point { at(yaw.sin(), -yaw.cos() * tilt) * distance }

pub fn draw_face(pen: Pen, color: Str) {
  fill_oval(pen, at(0.0, thickness), radius, radius * tilt, ink)
  fill_oval(pen, at(0.0, 0.0), radius, radius * tilt, "#28495a")
  pen.line_width = rim_width
  pen.stroke_style = color
  pen.stroke()
  for notch in 0..notches {
    fill_disc(pen, toward(yaw_of(notch), radius * 0.84), 0.011, "rgb(255 255 255 / 0.55)")
  }
}

// Its dark edge sets it off from the tower, the rim and any tail that's next to it.
pub fn draw_needle(pen: Pen, yaw: F64, color: Str) {
  shape = needle(yaw)
  stroke_line(pen, shape + shape[..1], 0.04, ink)
  fill_shape(pen, shape, color)
}

fn needle(yaw: F64) -> List<Point> {
  [toward(yaw, needle_length), toward(yaw + 0.62 * pi, 0.115), toward(yaw - 0.62 * pi, 0.115)]
}

// Shows a swing that's to come, with a ring, and the outline of the needle where it will end.
pub fn draw_swing(pen: Pen, facing: Facing, side: Side) {
  pen.begin_path()
  pen.ellipse(0, 0.012, radius + 0.04, radius * tilt + 0.045, 0, 0, 2.0 * pi)
  pen.line_width = 0.04
  pen.stroke_style = color_of(side).css()
  pen.stroke()
  ghost = needle(yaw_of(facing))
  fill_shape(pen, ghost, "rgb(255 255 255 / 0.3)")
  stroke_line(
    pen,
    ghost + ghost[..1],
    0.018,
    if facing == stormward { color_for(facing) } else { paper },
  )
}

// Two arrows that meet head-on, where wakes cancel.
pub fn draw_standoff(pen: Pen) {
  middle = at(0.0, -0.24)
  stroke_line(pen, [middle - at(0.1, 0.0), middle + at(0.1, 0.0)], 0.17, ink)
  for side in Side.all {
    back = F64(-side.step)
    arrow = [at(0.02 * back, 0.0), at(0.125 * back, -0.055), at(0.125 * back, 0.055)]
    fill_shape(pen, arrow.map(point => middle + point), color_of(side).css())
  }

  stroke_line(pen, [middle - at(0.0, 0.05), middle + at(0.0, 0.05)], 0.018, paper)
}

// In pixels from a turbine's foot.
pub data Oval { center: Point, across: F64, down: F64 }

// Between them these cover a dial: its face, and the tip of its needle, which overhangs the rim.
pub fn outline(facing: Facing, scale: F64) -> List<Oval> {
  (rim, tip) = (rim_width / 2.0, 0.028 * scale)
  [
    Oval {
      center: at(0.0, (thickness - rim) / 2.0) * scale,
      across: (radius + rim) * scale,
      down: (radius * tilt + (thickness + rim) / 2.0) * scale,
    },
    Oval { center: toward(yaw_of(facing), needle_length) * scale, across: tip, down: tip },
  ]
}

fn font_size(scale: F64) -> F64 { max(scale * 0.125, 11.0) }

// The letter's disc hangs below the dial, clear of a needle that points at it.
pub fn badge(scale: F64) -> Oval {
  across = font_size(scale) * 0.7
  Oval { center: at(0.0, needle_length * tilt * scale + across), across, down: across }
}

// Text is drawn in pixels and not in units, since browsers round very small fonts.
pub fn draw_name(pen: Pen, name: Str, foot: Point, scale: F64, swing: Side?) {
  (size, disc) = (font_size(scale), badge(scale))
  center = foot + disc.center
  fill_disc(pen, center, disc.across, swing.map(side => color_of(side).css()) else paper)
  pen.font = "700 {size.round()}px system-ui, sans-serif"
  pen.text_align = :center
  pen.text_baseline = :middle
  pen.fill_style = ink
  pen.fill_text(name, center.x, center.y + size * 0.06)
}
