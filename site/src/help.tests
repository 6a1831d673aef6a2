import test_tabs { css }
import ./player { open }

with test_tabs

test "each figure in the help shows the lane that its caption names" {
  tab = open("/")
  tab.click("How to play")
  (figure, caption, ends) = each(
    (1, "One notch left", ("-5", "-10")),
    (2, "Facing the storm", ("-5", "5")),
    (3, "Side-on, to the right", ("15", "30")),
  )

  expect tab.texts(css("figure:nth-child({figure}) figcaption")) == [caption]
  expect tab.attribute(css("figure:nth-child({figure}) line:nth-of-type(1)"), "x2") == ends.0
  expect tab.attribute(css("figure:nth-child({figure}) line:nth-of-type(2)"), "x2") == ends.1
}

test "the help explains seasons" {
  tab = open("/")
  tab.click("How to play")
  expect tab.is_visible("Storm seasons") and tab.has_text(css("dialog"), "five spares")
}
