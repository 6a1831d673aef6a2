import ./rules/sketches { sketch }

test "only the turbines that swung play, and the one that's now aligned rings higher" {
  (before, after) = (sketch(".3.\n1.1").turbines, sketch(".3.\n0.2").turbines)
  expect for_swings(before, after) == [Note { pitch: 14 }, Note { pitch: -8, delay: 0.05 }]
  expect for_swings(after, after).is_empty() and for_ending(:playing).is_empty()
}
