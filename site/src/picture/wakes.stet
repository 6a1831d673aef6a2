// The lanes of disturbed air. Their shapes come from the same lanes that the rules use.
import browser
import ../rules/compass { Facing, Side }
import ../rules/wake { Pad }
import ./brush { Color, Pen, rgb, trace_line }
import ./camera { Camera, Point, Spot, spot_of }

// A push to each side has its own color, which style.css has too.
pub fn color_of(side: Side) -> Color {
  rgb(if side == :left { 0xb9a4ff } else { 0xffd35c })
}

// A plume runs on this many rows past the last place that it can strike.
const overshoot = 0.36
const points_per_line = 18

// A bent wake is drawn as one plume. A straight one is two short plumes, which part to either side.
pub data Plume { origin: Spot, drift: F64, length: F64 }

pub fn plumes(pad: Pad, facing: Facing) -> List<Plume> {
  [near, far] = wake.lane(facing)
  ends = if near.rows == far.rows { [near, far].list() } else { [far].list() }
  ends.map(end => Plume {
    origin: spot_of(pad),
    drift: F64(end.columns) / F64(end.rows),
    length: F64(end.rows) + overshoot,
  })
}

// `along` counts rows from the turbine, and `across` runs from -1 at one edge to 1 at the other.
pub fn Plume.spot(self, along: F64, across: F64) -> Spot {
  // The air leaves straight downwind, and has bent into its lane by the next row.
  bend = along * max(1.0 - along, 0.0).powi(2)
  half_width = (0.2 + 0.3 * min(along, 1.6)) * (0.65 + 0.35 * @drift.abs())
  @origin + Spot { row: along, column: @drift * (along - bend) + across * half_width }
}

fn Plume.color(self) -> Color {
  color_of(if @drift < 0.0 { :left } else { :right })
}

// A line down the plume, which wriggles as time passes.
fn Plume.streamline(self, camera: Camera, across: F64, length: F64, seconds: F64) -> List<Point> {
  List.filled_by(points_per_line + 1, i => {
    along = length * F64(i) / F64(points_per_line)
    wriggle = 0.13 * (along * 7.0 - seconds * 5.0 + across * 2.5).sin()
    camera.project(@spot(along, across + wriggle))
  })
}

// How much of the plume is drawn, if the wakes have got to the row `front`. It's cut short at the
// near shore, where there's nothing left for it to strike.
fn Plume.drawn_length(self, camera: Camera, front: F64) -> F64 {
  min(@length, min(front, camera.nearest_row() + 0.3) - @origin.row + overshoot)
}

fn Plume.fill(
  self,
  pen: Pen,
  camera: Camera,
  length: F64,
  color: Color,
  opacity: F64,
  seconds: F64,
) {
  left_edge = @streamline(camera, -1.0, length, seconds)
  right_edge = @streamline(camera, 1.0, length, seconds)
  trace_line(pen, left_edge + right_edge.reversed())
  pen.fill_style = @fading(pen, camera, color, length, opacity)
  pen.fill()
}

// The faint wake of a turbine that isn't swinging.
pub fn Plume.draw_calm(self, pen: Pen, camera: Camera, seconds: F64) {
  @fill(pen, camera, @drawn_length(camera, F64.infinity()), rgb(0xffffff), 0.11, seconds * 0.5)
}

// The rough wake of a turbine that swings, as far downwind as the row `front`.
pub fn Plume.draw_rough(self, pen: Pen, camera: Camera, front: F64, opacity: F64, seconds: F64) {
  length = @drawn_length(camera, front)
  if length <= overshoot { return }
  @fill(pen, camera, length, @color(), 0.78 * opacity, seconds)

  scale = camera.scale(@origin.row)
  pen.set_line_dash([0.2 * scale, 0.12 * scale])
  pen.stroke_style = @fading(pen, camera, rgb(0xffffff), length, 0.9 * opacity)
  pen.line_width = 0.017 * scale
  for across in [-0.6, 0.0, 0.6] {
    pen.line_dash_offset = (across * 0.9 - seconds * 1.1) * scale
    trace_line(pen, @streamline(camera, across, length, seconds))
    pen.stroke()
  }

  pen.set_line_dash(List<F64>())
}

// A color that holds for most of the plume, and fades out at its far end.
fn Plume.fading(
  self,
  pen: Pen,
  camera: Camera,
  color: Color,
  length: F64,
  opacity: F64,
) -> CanvasGradient {
  (top, bottom) = (camera.project(@origin).y, camera.project(@spot(length, 0.0)).y)
  blend = pen.create_linear_gradient(0, top, 0, bottom)
  blend.add_color_stop(0, color.css(opacity: opacity))
  blend.add_color_stop(1.0 - overshoot / length, color.css(opacity: opacity * 0.9))
  blend.add_color_stop(1, color.css(opacity: 0.0))
  blend
}
