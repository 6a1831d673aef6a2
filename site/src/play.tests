import test_tabs { wait }
import ./player { crank, facings, figures, open }

with test_tabs

test "a cascade plays from upwind to downwind" {
  tab = open("/")
  tab.click("Crank A right")
  var seen = List<Text>()
  for _ in 0..8 {
    if not seen.has(figures(tab)[0]) { seen.push(figures(tab)[0]) }
    wait(250ms)
  }

  expect seen == ["1 of 7", "3 of 7", "5 of 7", "7 of 7"]
}

test "a crank the wrong way throws a bent wake, and Undo takes it all back" {
  tab = open("/")
  start = facings(tab)
  expect tab.is_disabled("Undo")
  crank(tab, ["B right"])

  // B's wide wake strikes E, whose straight wake then strikes G.
  expect facings(tab) == [
    "A is 1 notch left",
    "B is 2 notches right",
    "C is 1 notch left",
    "D is 1 notch right",
    "E faces the storm",
    "F is 1 notch right",
    "G faces the storm",
  ]
  expect figures(tab) == ["2 of 7", "1", "1"]
  tab.click("Undo")
  expect facings(tab) == start and figures(tab) == ["0 of 7", "0", "1"]
}

test "a double click is one move" {
  tab = open("/")
  tab.double_click("Crank F left")
  wait(2s)
  expect figures(tab) == ["1 of 7", "1", "1"]
}

test "Undo and Restart stop a cascade that's still playing" {
  tab = open("/")
  tab.click("Crank A right")
  wait(500ms)
  tab.click(each("Undo", "Restart"))
  expect figures(tab) == ["0 of 7", "0", "1"]
  wait(2s)
  expect figures(tab) == ["0 of 7", "0", "1"]
}
