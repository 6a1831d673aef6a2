test "a facing is told as notches to one side" {
  expect facing(0, 0) == "A faces the storm"
  expect facing(1, 1) == "B is 1 notch right"
  expect facing(2, 4) == "C has its back to the storm"
  expect facing(18, 5) == "S is 3 notches left"
}
