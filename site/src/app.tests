import test_tabs { css, wait }
import ./player { crank, facings, figures, open }

with test_tabs

test "the page opens on a green island in a blue sea" {
  tab = open("/")
  land = tab.color_at(css("canvas"), 820.0, 590.0)
  sea = tab.color_at(css("canvas"), 1270.0, 400.0)
  expect land.g > land.r + 40 and land.g > land.b + 40
  expect sea.b > sea.g > sea.r
}

test "a cascade plays from upwind to downwind" {
  tab = open("/")
  tab.click("Crank A right")
  var seen = List<Text>()
  for _ in 0..8 {
    if not seen.has(figures(tab)[0]) { seen.push(figures(tab)[0]) }
    wait(250ms)
  }

  expect seen == ["1 of 7", "3 of 7", "5 of 7", "7 of 7"]
}

test "a crank the wrong way throws a bent wake, and Undo takes it all back" {
  tab = open("/")
  start = facings(tab)
  expect tab.is_disabled("Undo")
  crank(tab, ["B right"])

  // B's wide wake strikes E, whose straight wake then strikes G.
  expect facings(tab) == [
    "A is 1 notch left",
    "B is 2 notches right",
    "C is 1 notch left",
    "D is 1 notch right",
    "E faces the storm",
    "F is 1 notch right",
    "G faces the storm",
  ]
  expect figures(tab) == ["2 of 7", "1", "1"]
  tab.click("Undo")
  expect facings(tab) == start and figures(tab) == ["0 of 7", "0", "1"]
}

test "a double click is one move" {
  tab = open("/")
  tab.double_click("Crank F left")
  wait(2s)
  expect figures(tab) == ["1 of 7", "1", "1"]
}

test "Undo and Restart stop a cascade that's still playing" {
  tab = open("/")
  tab.click("Crank A right")
  wait(500ms)
  tab.click(each("Undo", "Restart"))
  expect figures(tab) == ["0 of 7", "0", "1"]
  wait(2s)
  expect figures(tab) == ["0 of 7", "0", "1"]
}

test "on a phone, no card covers a turbine, and a verdict doesn't move the farm" {
  set_time_limit(2m)
  (width, height) = each((360, 640), (844, 390))
  tab = open("/")
  tab.resize(width, height)
  wait(500ms)
  pairs = tab.bounding_boxes(css(".pair"))
  cards = tab.bounding_boxes(css(".glass, .countdown"))
  expect pairs.all(pair => not cards.any(card => card.overlaps(pair)))
  expect not tab.overflows_horizontally(css("html"))
  crank(tab, ["A right"])
  expect tab.bounding_boxes(css(".pair")) == pairs
}

test "the shortcuts do what the help says, but not from behind a dialog" {
  tab = open("/?farm=3")
  crank(tab, ["J left", "J left"])
  tab.press("?")
  expect tab.texts(css("dialog dt"))
    == ["Undo", "Restart", "Hint", "Rewind", "Farms", "How to play"]
  expect tab.texts(css("dialog kbd")).has("W")
  tab.press("r")
  tab.press("escape")
  expect figures(tab)[1] == "2"
  tab.press("u")
  expect figures(tab)[1] == "1"
  tab.press("r")
  tab.press("h")
  expect figures(tab)[1] == "0" and tab.name_of(css(".beckoning")) == "Crank A right"
  tab.press("f")
  expect tab.is_visible("The tour")
}

test "each figure in the help shows the lane that its caption names" {
  tab = open("/")
  tab.click("How to play")
  (figure, caption, ends) = each(
    (1, "One notch left", ("-5", "-10")),
    (2, "Facing the storm", ("-5", "5")),
    (3, "Side-on, to the right", ("15", "30")),
  )

  expect tab.texts(css("figure:nth-child({figure}) figcaption")) == [caption]
  expect tab.attribute(css("figure:nth-child({figure}) line:nth-of-type(1)"), "x2") == ends.0
  expect tab.attribute(css("figure:nth-child({figure}) line:nth-of-type(2)"), "x2") == ends.1
}

test "the help explains seasons" {
  tab = open("/")
  tab.click("How to play")
  expect tab.is_visible("Storm seasons") and tab.has_text(css("dialog"), "five spares")
}

test "muting outlasts a reload" {
  tab = open("/")
  expect tab.attribute("Mute", "aria-pressed") == "false"
  tab.click("Mute")
  tab.reload()
  expect tab.attribute("Mute", "aria-pressed") == "true"
}

test "random clicks and keys break nothing" {
  set_time_limit(3m)
  open(each("/?farm=3", "/?farm=breeze-7")).run_random_steps(40)
}

test "outside a season, holding U down takes back a move each time that it repeats" {
  tab = open("/?farm=12")
  crank(tab, ["A left", "A left", "A left"])
  tab.key_down("u")
  for _ in 0..2 { tab.key_repeat("u") }
  tab.key_up("u")
  expect figures(tab) == ["3 of 19", "0", "5"]
}
