// How the arrow keys move between the turbines' buttons.
import widgets/list_keys
import ./rules/compass { Side }
import ./rules/farm { Crank }
import ./rules/wake { Pad }

// Returns none for a key that doesn't move the cursor.
pub fn moved(from: Crank, key: Str, pads: [Pad]) -> Crank? {
  if key == "ArrowUp" { return in_next_row(from, -1, pads) }
  if key == "ArrowDown" { return in_next_row(from, 1, pads) }

  // Sideways, the buttons are one list, with each turbine's left one before its right.
  move = try list_keys.move_for(key, :row)
  position = 2 * from.turbine + Int(from.side)
  next = try list_keys.item_after(move, position, 2 * pads.size, :stop, _ => true)
  Crank { turbine: next / 2, side: Side.all[next % 2] }
}

// The nearest turbine in that direction. A tie goes to the side that the cursor is on.
fn in_next_row(from: Crank, direction: Int, pads: [Pad]) -> Crank {
  here = pads[from.turbine]
  nearest = pads.filter(pad => (pad.row - here.row) * direction > 0).min_by(pad => {
    ((pad.row - here.row).abs(), (2 * (pad.column - here.column) - from.side.step).abs())
  })

  target = nearest else return from
  turbine = pads.find(target) else panic("the nearest pad is one of the farm's")
  Crank { turbine, side: from.side }
}
