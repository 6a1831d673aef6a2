import test_tabs { css }
import ./player { crank, figures, open }

with test_tabs

test "the shortcuts do what the help says, but not from behind a dialog" {
  tab = open("/?farm=3")
  crank(tab, ["J left", "J left"])
  tab.press("?")
  expect tab.texts(css("dialog dt"))
    == ["Undo", "Restart", "Hint", "Rewind", "Farms", "How to play"]
  expect tab.texts(css("dialog kbd")).has("W")
  tab.press("r")
  tab.press("escape")
  expect figures(tab)[1] == "2"
  tab.press("u")
  expect figures(tab)[1] == "1"
  tab.press("r")
  tab.press("h")
  expect figures(tab)[1] == "0" and tab.name_of(css(".beckoning")) == "Crank A right"
  tab.press("f")
  expect tab.is_visible("The tour")
}

test "random clicks and keys break nothing" {
  set_time_limit(3m)
  open(each("/?farm=3", "/?farm=breeze-7")).run_random_steps(40)
}

test "outside a season, holding U down takes back a move each time that it repeats" {
  tab = open("/?farm=12")
  crank(tab, ["A left", "A left", "A left"])
  tab.key_down("u")
  for _ in 0..2 { tab.key_repeat("u") }
  tab.key_up("u")
  expect figures(tab) == ["3 of 19", "0", "5"]
}
