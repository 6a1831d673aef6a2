test "a head settles on its notch, however slow the frames are" {
  frame = each(1.0 / 120.0, 0.25)
  var head = Head { yaw: 0.0, spin: 0.0 }
  for _ in 0..(2.0 / frame).to_int_clamped() { head.swing_toward(2, frame) }
  expect head.yaw.is_near(pi / 2.0, 0.001)
}

test "a head that swings left from the storm takes the short way round" {
  var head = Head { yaw: 0.0, spin: 0.0 }
  head.swing_toward(7, 0.05)
  expect -pi / 4.0 < head.yaw < 0.0
}
