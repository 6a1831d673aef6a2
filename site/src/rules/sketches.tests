// Ways for tests to make farms and to show them.
import ./compass { Facing, Side }
import ./farm { Crank, Farm, Turbine }
import ./wake { Pad }

// Each digit is a turbine with that facing.
pub fn sketch(picture: Str) -> Farm {
  var turbines = List<Turbine>()
  for row, line in picture.lines() {
    for column, mark in line.bytes {
      facing = mark.to_digit(8) else continue
      turbines.push(Turbine { pad: Pad { row, column }, facing })
    }
  }

  Farm(turbines)
}

// The farm as `sketch` reads it, but with a slash between its rows.
pub fn drawn(farm: Farm) -> Text {
  var rows = List<Text>()
  for turbine in farm.turbines {
    while rows.size <= turbine.pad.row { rows.push("") }
    edit line = rows[turbine.pad.row]
    line.add("{".".repeat(turbine.pad.column - line.size)}{turbine.facing}")
  }

  rows.join("/")
}

pub fn facings(farm: Farm) -> List<Int> { farm.turbines.map(turbine => Int(turbine.facing)) }

// A generated farm is small and crowded, so that its wakes often meet.
pub type Slot = Int where 0 <= it < 16
pub data AnyFarm { facings: [Facing; 16], gaps: List<Slot> }
pub data AnyCrank { slot: Slot, side: Side }

pub fn AnyFarm.farm(self) -> Farm {
  var turbines = List<Turbine>()
  for slot, facing in @facings {
    if slot > 0 and @gaps.has(slot) { continue }
    row = slot / 4
    turbines.push(Turbine { pad: Pad { row, column: slot % 4 * 2 + row % 2 }, facing })
  }

  Farm(turbines)
}

pub fn AnyCrank.in_farm(self, farm: Farm) -> Crank {
  Crank { turbine: @slot % farm.turbines.size, side: @side }
}
