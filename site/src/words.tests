test "a facing is told as notches to one side" {
  expect facing(0, 0) == "A faces the storm"
  expect facing(1, 1) == "B is 1 notch right"
  expect facing(2, 4) == "C has its back to the storm"
  expect facing(18, 5) == "S is 3 notches left"
}

test "a forecast names every turbine that turns or holds" {
  expect forecast(Preview { turning: [2], held: [] }) == "Only C will turn."
  expect forecast(Preview { turning: [0, 2], held: [] }) == "A and C will turn."
  expect forecast(Preview { turning: [0, 1, 2], held: [4, 7] })
    == "A, B and C will turn. Wakes cancel at E and H."
}
