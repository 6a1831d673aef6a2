// Where a turbine's wake goes, and which way it pushes what it strikes.
import ./compass { Facing, Side, side_faced, turned }

pub type Coordinate = Int where 0 <= it < 16

// The place where a turbine stands. Row 0 is nearest the storm. Rows are staggered like bricks, so
// neighbors in a row are two columns apart.
pub data Pad { row: Coordinate, column: Coordinate }

// A place that a wake passes over, counted from the turbine that threw it.
pub data Offset { rows: Int, columns: Int }

// How many columns a wake drifts to the right for each row that it travels.
pub table drift(facing: Facing) -> Int {
  1 or 3 => 1
  2      => 3
  5 or 7 => -1
  6      => -3
  else   => 0
}

// Every wake passes over two places. A straight one is short and wide, and covers the two that are
// just behind the turbine. A bent one is long and narrow, and covers one in each of the next rows.
pub fn lane(facing: Facing) -> [Offset; 2] {
  columns = drift(facing)
  if columns == 0 {
    return [Offset { rows: 1, columns: -1 }, Offset { rows: 1, columns: 1 }]
  }

  [Offset { rows: 1, columns }, Offset { rows: 2, columns: 2 * columns }]
}

// The lanes again, worked out another way, so that a slip in `drift` or `lane` can't go unseen.
spec fn is_in_lane(facing: Facing, rows: Int, columns: Int) -> Bool {
  if facing % 4 == 0 { return rows == 1 and columns.abs() == 1 }
  reach = if facing % 4 == 2 { 3 * rows } else { rows }
  1 <= rows <= 2 and columns == if facing < 4 { reach } else { -reach }
}

// The way that a wake thrown from `source` pushes a turbine at `target`, or none if it misses.
pub fn push(source: Pad, facing: Facing, target: Pad) -> Side? {
  // Wakes only travel downwind.
  claim if result is not none { source.row < target.row }

  // A wake that comes from the left pushes to the right, and the other way round.
  claim if result == :right { source.column < target.column }
  claim if result == :left { source.column > target.column }

  // A wake leans to the side that its turbine faces.
  claim if result is not none and side_faced(facing) is not none { result == side_faced(facing) }

  claim (result is not none)
    == is_in_lane(facing, target.row - source.row, target.column - source.column)

  offset = Offset { rows: target.row - source.row, columns: target.column - source.column }
  [first, second] = lane(facing)
  if offset != first and offset != second { return none }
  if offset.columns > 0 { :right } else { :left }
}

// A turbine that swings throws its wake somewhere new.
pub proof fn a_swing_moves_the_wake(facing: Facing, side: Side) {
  claim lane(turned(facing, side)) != lane(facing)
}
