test "the squall comes nearer with each move, and only rains once the game is over" {
  (early, late) = (called_for(:playing, 0.25, 9.0), called_for(:playing, 0.75, 9.0))
  expect early.nearness < late.nearness < called_for(:caught, 1.0, 0.0).nearness
  expect late.rain == 0.0 and called_for(:caught, 1.0, 60.0).rain == 1.0
}

test "it blows over an aligned farm and leaves a rainbow" {
  expect called_for(:aligned, 0.5, 1.0) == Weather { nearness: 1.0, rain: 1.0, power: 1.0 }
  expect called_for(:aligned, 0.5, 5.0) == Weather { power: 1.0, rainbow: 1.0 }
}
