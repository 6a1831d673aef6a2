// The island that a farm stands on, whose shape follows the farm's.
import browser
import math { tau }
import ../rules/wake { Pad }
import ./brush {
  Pen, at, fill_disc, fill_glow, fill_oval, fill_shape, placed, rgb, scatter, stroke_line,
}
import ./camera { Camera, Point, Spot, spot_of }

const coast_points = 120
const shore_width = 0.64
const cliff_height = 0.26

pub type Island { coast: List<Spot>, meadows: List<Spot> }

pub fn Island.new(pads: [Pad]) -> Island {
  spots = pads.map(spot_of)
  var middle = Spot {}
  for spot in spots { middle += spot / F64(spots.size) }
  angles = List.filled_by(coast_points, i => tau * F64(i) / F64(coast_points))
  limits = angles.map(angle => (angle, extent(spots, middle, angle) + shore_width))
  coast = angles.map(angle => {
    ripple = 0.04 * (angle * 5.0 + F64(pads.size)).sin() + 0.015 * (angle * 11.0).sin()
    distance = reach(limits, angle) + ripple
    middle + Spot { row: angle.sin(), column: 2.0 * angle.cos() } * distance
  })

  Island { coast, meadows: gaps_between(pads) }
}

// How far the farm extends from its middle in one direction, where two columns count as one row.
fn extent(spots: [Spot], middle: Spot, angle: F64) -> F64 {
  offsets = spots.map(spot => spot - middle)
  offsets.map(it => it.column / 2.0 * angle.cos() + it.row * angle.sin()).max() else 0.0
}

// Each limit is a straight line round the farm, and the coast is at the first one that's met. So
// it's as if a band were stretched round the pads.
fn reach(limits: [(F64, F64)], angle: F64) -> F64 {
  ahead = limits.filter(limit => (limit.0 - angle).cos() > 0.1)
  ahead.map(limit => limit.1 / (limit.0 - angle).cos()).min() else shore_width
}

// The places between the turbines of a row where another could have stood.
fn gaps_between(pads: [Pad]) -> List<Spot> {
  var gaps = List<Spot>()
  for i in 1..pads.size {
    (previous, pad) = (pads[i - 1], pads[i])
    if previous.row != pad.row { continue }
    for column in previous.column + 2..pad.column by 2 {
      gaps.push(Spot { row: F64(pad.row), column: F64(column) })
    }
  }

  gaps
}

pub fn Island.draw(self, pen: Pen, camera: Camera, seconds: F64) {
  unit = camera.scale(0.0)
  top = @coast.map(spot => camera.project(spot))
  waterline = lowered(top, cliff_height * unit)
  surf = 0.16 + 0.04 * (seconds * 1.3).sin()
  stroke_line(pen, waterline, 0.7 * unit, "rgb(120 226 214 / 0.2)")
  stroke_line(pen, waterline, (surf + 0.16) * unit, "rgb(190 244 236 / 0.3)")
  stroke_line(pen, waterline, surf * unit, "rgb(255 255 255 / 0.8)")

  // The cliff is a stack of slices, like the layers of a wooden toy.
  slices = ["#7d5a45", "#8f684c", "#b98a5e", "#c99b6b", "#a87a55", "#d9b381", "#3f7d4a"]
  for i, color in slices {
    fill_shape(pen, lowered(top, cliff_height * unit * (1.0 - F64(i) / F64(slices.size))), color)
  }

  fill_shape(pen, top, "#5fa55a")
  pen.save()
  pen.clip()
  draw_stripes(pen, camera)
  pen.restore()
  stroke_line(pen, lowered(top, 0.0), 0.025 * unit, "#8cc873")

  for i, spot in @meadows {
    graze = Spot { row: scatter(i, 1) - 0.5, column: scatter(i, 2) - 0.5 } * 0.4
    placed(
      pen,
      camera.project(spot + graze),
      camera.scale(spot.row),
      () => draw_sheep(pen, i, seconds),
    )
  }
}

// The farm powers a string of lanterns along the near cliff, which light up from the middle.
pub fn Island.draw_lanterns(self, pen: Pen, camera: Camera, power: F64) {
  unit = camera.scale(camera.nearest_row())
  lanterns = @spaced_along_cliff(camera, 0.3 * unit).map(point => point + at(0.0, 0.085 * unit))
  stroke_line(pen, lanterns, 0.008 * unit, "rgb(50 36 30 / 0.6)")
  for i, lantern in lanterns {
    from_middle = (2.0 * F64(i) / F64(lanterns.size) - 1.0).abs()
    light = (power * 3.0 - from_middle * 1.8).clamp(0.0, 1.0)
    if light > 0.01 {
      fill_glow(pen, lantern, 0.19 * unit, rgb(0xffd77a), 0.75 * light)
    }

    fill_disc(pen, lantern, 0.026 * unit, rgb(0x5d4a40).toward(rgb(0xfffbe0), light).css())
  }
}

// Points at least `gap` pixels apart, on the part of the coast that faces the viewer.
fn Island.spaced_along_cliff(self, camera: Camera, gap: F64) -> List<Point> {
  coast = @coast.map(spot => camera.project(spot))
  rightmost = coast.max_by(point => point.x) else return []
  var points = List<Point>()
  for point in coast[..coast_points / 2] {
    if point.y < rightmost.y + gap * 0.6 { continue }
    if points.last() is some(last) and last.x - point.x < gap { continue }
    points.push(point)
  }

  points
}

// The outline moved down the screen, and closed.
fn lowered(outline: [Point], drop: F64) -> List<Point> {
  (outline + outline[..1]).map(point => point + at(0.0, drop))
}

// Mown stripes make the rows easy to count.
fn draw_stripes(pen: Pen, camera: Camera) {
  for row in 0..6 by 2 {
    (far, near) = (F64(row) - 0.5, F64(row) + 0.5)
    corners = [(far, -4.0), (far, 14.0), (near, 14.0), (near, -4.0)]
    fill_shape(pen, corners.map(it => camera.project(Spot { row: it.0, column: it.1 })), "#69af5f")
  }
}

fn draw_sheep(pen: Pen, index: Int, seconds: F64) {
  if index % 2 == 1 { pen.scale(-1, 1) }
  fill_oval(pen, at(0.01, 0.0), 0.11, 0.03, "rgb(20 60 40 / 0.25)")
  for x in [-0.045, 0.04] {
    stroke_line(pen, [at(x, -0.05), at(x, 0.0)], 0.018, "#3a3540")
  }

  for puff in [at(-0.045, -0.075), at(0.0, -0.09), at(0.04, -0.075), at(0.0, -0.065)] {
    fill_disc(pen, puff, 0.042, rgb(0xf6f1e4).css())
  }

  nod = 0.018 * (seconds * 1.1 + F64(index) * 2.0).sin()
  fill_oval(pen, at(0.088, -0.055 + nod), 0.03, 0.024, "#3a3540")
}
