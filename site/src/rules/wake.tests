// Draws the rows behind a turbine, with an arrow wherever its wake would push another.
fn pushes(facing: Facing) -> List<Text> {
  var rows = List<Text>()
  for row in 1..=3 {
    var line = ""
    for column in 0..=12 {
      line.add(match push(Pad { row: 0, column: 6 }, facing, Pad { row, column }) {
        some(:left) => "<"
        some(:right) => ">"
        none => "."
      })
    }

    rows.push(line)
  }

  rows
}

test "a straight wake parts the two turbines just behind" {
  expect pushes(each(0, 4)) == [".....<.>.....", ".............", "............."]
}

test "a bent wake runs for two rows down the side that the turbine faces" {
  expect pushes(each(1, 3)) == [".......>.....", "........>....", "............."]
  expect pushes(each(5, 7)) == [".....<.......", "....<........", "............."]
}

test "a turbine that's side-on to the storm throws its wake widest" {
  expect pushes(2) == [".........>...", "............>", "............."]
  expect pushes(6) == ["...<.........", "<............", "............."]
}
