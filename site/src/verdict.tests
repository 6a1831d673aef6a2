import test_tabs { css, wait }
import ./player { countdown, crank, figures, open }

with test_tabs

test "a farm isn't scored until its last cascade has played" {
  tab = open("/")
  tab.click("Crank A right")
  wait(500ms)
  expect tab.count(css(".verdict")) == 0 and countdown(tab) == "Squall in 2 moves"
  wait(2s)
  expect tab.texts(css(".verdict p")) == ["You did it in 1 move, and it can't be done in fewer."]
  expect tab.name_of(css(".verdict .stars")) == "3 of 3 stars" and countdown(tab) == "Full power"
}

test "aligning the farm with the very last move earns one star" {
  tab = open("/")
  crank(tab, ["F left", "F right", "A right"])
  expect tab.texts(css(".verdict p")) == ["You did it in 3 moves. It can be done in 1."]
  expect tab.name_of(css(".verdict .stars")) == "1 of 3 stars" and tab.count(css(".earned")) == 1
}

test "one move over par earns two stars, and the verdict gives that farm's par" {
  tab = open("/?farm=4")
  crank(tab, ["A left", "B left", "I left"])
  expect tab.texts(css(".verdict p")) == ["You did it in 3 moves. It can be done in 2."]
  expect tab.name_of(css(".verdict .stars")) == "2 of 3 stars"
}

test "the squall counts down, catches the farm, and goes back for an Undo" {
  tab = open("/")
  expect countdown(tab) == "Squall in 3 moves" and tab.count(css(".pips i")) == 3
  crank(tab, ["F left", "G left"])
  expect countdown(tab) == "Squall in 1 move" and tab.count(css(".spent")) == 2
  crank(tab, ["G right"])
  expect countdown(tab) == "The squall is here" and tab.is_visible("Caught by the squall")
  expect tab.texts(css(".verdict p")) == ["6 turbines weren't facing it. Rewind, or start again."]
  expect tab.is_disabled("Crank A right")
  tab.click("Undo")
  expect countdown(tab) == "Squall in 1 move" and figures(tab) == ["1 of 7", "2", "1"]
  expect tab.is_enabled("Crank A right")
}
