// Where things on the farm appear on the screen. A turbine is about one unit tall.
import ../rules/wake { Pad }

// A place on the screen, in CSS pixels.
pub data Point { x: F64 = 0.0, y: F64 = 0.0 }
pub Point is vector

pub data Frame { left: F64 = 0.0, top: F64 = 0.0, width: F64 = 0.0, height: F64 = 0.0 }

// A place on the ground, measured as pads are.
pub data Spot { row: F64 = 0.0, column: F64 = 0.0 }
pub Spot is vector

pub fn spot_of(pad: Pad) -> Spot { Spot { row: F64(pad.row), column: F64(pad.column) } }

// A circle on the ground is drawn this much flatter than it's wide.
pub const tilt = 0.6

// Each row looks this much farther away than the one in front of it.
const recession = 0.05

// The room that's left round the pads for the turbines and the shore, in columns and in units.
const side_columns = 3.0
const room_above = 0.95
const room_below = 1.0

// Rows and columns are spread out as far as the frame allows, between these distances.
const tightest_rows = 0.72
const loosest_rows = 1.1
const tightest_columns = 0.5
const loosest_columns = 0.72

const largest_unit = 170.0
const share_of_sky = 0.2

pub type Camera {
  // The middle of the nearest row, on the ground and on the screen.
  front: Spot,
  anchor: Point,
  // In pixels, at the nearest row.
  unit: F64,
  row_gap: F64,
  column_gap: F64,
  pub readonly horizon: F64,
}

// A camera that shows all of these pads inside the frame, with sky above them.
pub fn Camera.new(pads: [Pad], frame: Frame) -> Camera {
  columns = pads.map(pad => F64(pad.column))
  (leftmost, rightmost) = (columns.min() else 0.0, columns.max() else 0.0)
  last_row = pads.map(pad => F64(pad.row)).max() else 0.0
  depth = last_row / (1.0 + recession * last_row)

  height = frame.height * (1.0 - share_of_sky)
  room_for_column = frame.width / (rightmost - leftmost + side_columns)
  unit_to_fit_across = room_for_column / tightest_columns
  unit_to_fit_down = height / (depth * tightest_rows + room_above + room_below)
  unit = min(min(unit_to_fit_across, unit_to_fit_down), largest_unit)
  room_for_rows = height - unit * (room_above + room_below)
  row_gap = min(room_for_rows / max(depth, 1.0), unit * loosest_rows)

  // Whatever height is left over is shared between the sky and the sea in front.
  slack = room_for_rows - row_gap * depth
  Camera {
    front: Spot { row: last_row, column: (leftmost + rightmost) / 2.0 },
    anchor: Point {
      x: frame.left + frame.width / 2.0,
      y: frame.top + frame.height - unit * room_below - slack * 0.3,
    },
    unit,
    row_gap,
    column_gap: min(room_for_column * 0.96, unit * loosest_columns),
    horizon: frame.top + frame.height * share_of_sky + slack * 0.5 + unit * 0.1,
  }
}

// The point on the horizon that the storm comes from.
pub fn Camera.upwind(self) -> Point { Point { x: @anchor.x, y: @horizon } }

pub fn Camera.nearest_row(self) -> F64 { @front.row }

fn Camera.shrink(self, row: F64) -> F64 { 1.0 / (1.0 + recession * (@front.row - row)) }

// How many pixels one unit takes in this row.
pub fn Camera.scale(self, row: F64) -> F64 { @unit * @shrink(row) }

// How many pixels there are between this row's columns.
pub fn Camera.column_width(self, row: F64) -> F64 { @column_gap * @shrink(row) }

// How many pixels there are between this row and the next.
pub fn Camera.row_height(self, row: F64) -> F64 { @row_gap * @shrink(row) * @shrink(row) }

pub fn Camera.project(self, spot: Spot) -> Point {
  away = spot - @front
  @anchor + Point { x: away.column * @column_gap, y: away.row * @row_gap } * @shrink(spot.row)
}
