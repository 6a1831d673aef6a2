import ./rules/compass { Side }
import ./rules/game { Game }

test "a facing is told as notches to one side" {
  expect facing(0, 0) == "A faces the storm"
  expect facing(1, 1) == "B is 1 notch right"
  expect facing(2, 4) == "C has its back to the storm"
  expect facing(18, 5) == "S is 3 notches left"
}

test "a forecast names every turbine that turns or holds" {
  expect forecast(Preview { turning: [2], held: [] }) == "Only C will turn."
  expect forecast(Preview { turning: [0, 2], held: [] }) == "A and C will turn."
  expect forecast(Preview { turning: [0, 1, 2], held: [4, 7] })
    == "A, B and C will turn. Wakes cancel at E and H."
}

// The turbines that a sentence names, each of which is a word of one capital letter.
fn named_in(sentence: Str) -> List<Int> {
  words = sentence.replace(",", "").replace(".", "").words().list().map(word => Text(word))
  words.filter(word => word.size == 1).map(word => Int(word[0] - 'A'))
}

test "the forecast of every first move on the tour reads back as its preview" {
  game = Game(stops[each(0..stops.size)].puzzle())
  for turbine in 0..game.farm.turbines.size {
    for side in Side.all {
      preview = game.preview(Crank { turbine, side })
      sentences = forecast(preview)
      (turning, held) = sentences.cut_text("Wakes cancel at")
      expect named_in(turning) == preview.turning and named_in(held else "") == preview.held
    }
  }
}

test score {
  2, 2 => "You did it in 2 moves, and it can't be done in fewer."
  3, 2 => "You did it in 3 moves. It can be done in 2."
}
