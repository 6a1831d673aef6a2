// Rewind, outside a season.
import test_tabs { css, wait }
import ./player { card, crank, figures, open, reload, report }

with test_tabs

test "Rewind waits for a hint to say that it's too late, and can go back to the start" {
  set_time_limit(2m)
  tab = open("/?farm=12")
  crank(tab, ["A left", "A left", "A left"])
  tab.press("w")
  expect card(tab) == "Eye of the Storm, 4 of 19, 3" and not tab.is_visible("Rewind")
  tab.click("Hint")
  expect report(tab).ends_with("can't be aligned in time. Rewind to where it still can be.")
  expect ["Undo", "Restart", "Hint", "Rewind"].all(tool => tab.is_enabled(tool))
  tab.click("Rewind")
  expect card(tab) == "Eye of the Storm, 3 of 19, 0" and not tab.is_visible("Rewind")
  expect report(tab) == "Hint: Crank E left. It's the first of 5 moves that align the farm."
}

test "W goes back only as far as one star needs, and then does nothing" {
  set_time_limit(2m)
  tab = open("/?farm=breeze-84")
  crank(tab, ["D right", "J left", "J left"])
  tab.press("h")
  for _ in 0..2 {
    tab.press("w")
    expect card(tab) == "Breeze 84, 4 of 10, 2" and report(tab).contains("the first of 2 moves")
  }

  crank(tab, ["A left", "J right"])
  tab.press("w")
  expect tab.name_of(css(".stars")) == "1 of 3 stars" and not tab.is_visible("Rewind")
}

test "a reload finds the game where Rewind left it, with its earlier moves" {
  set_time_limit(2m)
  tab = open("/?farm=gale-86")
  crank(tab, ["C left", "N left", "M left", "L left"])
  tab.click("Hint")
  tab.click("Rewind")
  expect card(tab) == "Gale 86, 6 of 14, 2" and report(tab).contains("the first of 3 moves")
  reload(tab)
  expect card(tab) == "Gale 86, 6 of 14, 2" and not report(tab).starts_with("Hint")
  tab.click("Undo")
  expect card(tab) == "Gale 86, 7 of 14, 1"
}

test "Rewind is offered unasked once the player is shown as caught, and after a reload" {
  set_time_limit(2m)
  tab = open("/?farm=breeze-84")
  crank(tab, ["A left", "A left", "A left"])
  tab.click("Crank A left")
  tab.press("w")
  expect figures(tab)[1] == "4" and not tab.is_visible("Rewind")
  wait(2s)
  expect card(tab) == "Breeze 84, 2 of 10, 4" and tab.is_visible("Rewind")
  if each(false, true) { reload(tab) }
  tab.click("Rewind")
  expect card(tab) == "Breeze 84, 4 of 10, 0"
  expect report(tab) == "Hint: Crank D right. It's the first of 2 moves that align the farm."
}

test "a win after Rewind earns all its stars" {
  tab = open("/?farm=1")
  crank(tab, ["A left"])
  tab.click("Hint")
  tab.click("Rewind")
  crank(tab, ["A right"])
  expect card(tab) == "First Gust, 7 of 7, 1"
  tab.click("Farms")
  expect tab.is_visible("3 of 36 stars")
}

test "the offer goes with the hint, after an Undo, a move or a reload" {
  set_time_limit(2m)
  tab = open("/?farm=3")
  crank(tab, ["A left", "A left"])
  tab.click("Hint")
  tab.click("Undo")
  expect card(tab) == "Dead Calm, 2 of 10, 1"
  for withdrawal in ["reload", "move", "none"] {
    was = card(tab)
    tab.press("w")
    expect card(tab) == was and not tab.is_visible("Rewind")
    tab.click("Hint")
    expect tab.is_visible("Rewind")
    if withdrawal == "reload" { reload(tab) }
    if withdrawal == "move" { crank(tab, ["J left"]) }
  }
}

test "a preview leaves the offer standing, and gives way to Rewind's hint" {
  tab = open("/?farm=1")
  crank(tab, ["A left"])
  tab.click("Hint")
  tab.hover("Crank F left")
  expect report(tab).starts_with("Crank F left: ") and tab.is_visible("Rewind")
  tab.press("w")
  expect report(tab) == "Hint: Crank A right, and the whole farm will face the storm."
}

test "if only the last move was a slip, Rewind takes back just that one" {
  tab = open("/?farm=1")
  crank(tab, ["F left", "A right", "F left"])
  expect card(tab) == "First Gust, 6 of 7, 3"
  expect report(tab).ends_with("1 turbine wasn't facing it. Rewind, or start again.")
  tab.press("w")
  expect card(tab) == "First Gust, 6 of 7, 2"
  expect report(tab) == "Hint: Crank F right, and the whole farm will face the storm."
}
