// Playing a season: what it charges, and how it goes on.
import test_tabs { BrowserTab, css, wait }
import ./player { card, crank, figures, heading, open, reload, report, shelve, standing }
import ./rules/seasons_played { scoring }

with test_tabs

const address = "/?farm=season-12"

fn prices(tab: BrowserTab) -> List<Text> { tab.texts(css(".tools small")) }

test "Undo, Restart and Hint cost a spare each, unless they do nothing or the hint is paid for" {
  set_time_limit(2m)
  tab = open(address)
  for key in ["u", "r"] { tab.press(key) }
  expect standing(tab) == "5 spares, 0 stars" and prices(tab) == ["1 spare", "1 spare", "1 spare"]
  crank(tab, ["A left", "A left"])
  tab.click("Undo")
  expect figures(tab) == ["7 of 10", "1", "2"] and standing(tab) == "4 spares, 0 stars"

  // There's no hint during a cascade.
  tab.click("Crank A left")
  tab.press("h")
  tab.click("Restart")
  expect figures(tab) == ["4 of 10", "0", "2"] and standing(tab) == "3 spares, 0 stars"
  hint = "Hint: Crank D right. It's the first of 2 moves that align the farm."
  tab.click("Hint")
  expect report(tab) == hint and standing(tab) == "2 spares, 0 stars"
  tab.press("h")
  reload(tab)
  expect prices(tab)[2] == "free"
  tab.click("Hint")
  expect report(tab) == hint and standing(tab) == "2 spares, 0 stars"
  crank(tab, ["D right"])
  expect prices(tab)[2] == "1 spare"
}

test "with no spares nothing can be bought, and a caught player goes on with no stars" {
  set_time_limit(3m)
  tab = open(address)
  for _ in 0..5 {
    tab.click("Crank A left")
    tab.click("Undo")
  }

  crank(tab, ["A left"])
  tab.hover(css("h1"))
  for key in ["u", "r", "h"] { tab.press(key) }
  expect not report(tab).starts_with("Hint")
  reload(tab)
  expect figures(tab) == ["7 of 10", "1", "2"] and standing(tab) == "0 spares, 0 stars"
  expect ["Undo", "Restart", "Hint"].all(tool => tab.is_disabled(tool))
  expect not report(tab).starts_with("Hint") and not tab.is_visible("Next farm")
  crank(tab, ["A left", "A left", "A left"])
  expect tab.texts(css(".verdict p")) == ["8 turbines weren't facing it. Go on with no stars."]
  expect figures(tab)[0] == "2 of 10" and not tab.is_focused("Next farm")
  tab.click("Next farm")
  expect heading(tab)[0] == "Farm 2 of 7" and figures(tab) == ["4 of 10", "0", "2"]
  expect standing(tab) == "0 spares, 0 stars"
}

test "a hint that it's too late costs a spare, and so does a key however long it's held" {
  set_time_limit(2m)
  tab = open(address)
  crank(tab, ["A left", "A left", "A left"])
  tab.click("Hint")
  expect report(tab).contains("can't be aligned in time") and standing(tab) == "4 spares, 0 stars"
  crank(tab, ["A left"])
  expect report(tab).ends_with("Use a spare, or go on with no stars.")
  tab.key_down("u")
  for _ in 0..3 { tab.key_repeat("u") }
  tab.key_up("u")
  expect figures(tab)[1] == "3" and standing(tab) == "3 spares, 0 stars"
}

test "Rewind costs two spares, which pay for its hint too, and a double click buys nothing more" {
  set_time_limit(2m)
  tab = open(address)
  crank(tab, ["D right", "J left", "J left"])
  tab.press("w")
  expect standing(tab) == "5 spares, 0 stars" and not tab.is_visible("Rewind")
  tab.double_click("Hint")
  expect standing(tab) == "4 spares, 0 stars" and report(tab).contains("Rewind to where")
  expect prices(tab) == ["1 spare", "1 spare", "free", "2 spares"]
  wait(2s)
  tab.double_click("Rewind")
  hint = "Hint: Crank A left. It's the first of 2 moves that align the farm."
  for _ in 0..2 {
    expect figures(tab) == ["4 of 10", "2", "2"] and standing(tab) == "2 spares, 0 stars"
    expect report(tab) == hint and prices(tab) == ["1 spare", "1 spare", "free"]
    reload(tab)
    expect not report(tab).starts_with("Hint")
    tab.click("Hint")
  }
}

test "a caught player can rewind, but not by a key that was already down, or with one spare" {
  set_time_limit(3m)
  tab = open(address)
  tab.click("Hint")
  crank(tab, ["A left", "A left", "A left"])
  tab.key_down("w")
  crank(tab, ["A left"])
  tab.key_repeat("w")
  tab.key_up("w")
  expect figures(tab)[1] == "4" and standing(tab) == "4 spares, 0 stars"
  expect ["Undo", "Restart", "Next farm", "Rewind"].all(tool => tab.is_enabled(tool))
  tab.press("w")
  expect figures(tab)[1] == "0" and standing(tab) == "2 spares, 0 stars"
  crank(tab, ["A left", "A left", "A left"])
  tab.click("Hint")
  tab.press("w")
  expect report(tab).ends_with("can't be aligned in time, and Rewind costs 2 spares.")
  expect figures(tab)[1] == "3" and standing(tab) == "1 spare, 0 stars"
  expect tab.is_disabled("Rewind") and tab.is_enabled("Undo")
}

test "a season that ended with a loss can't be rewound" {
  set_time_limit(2m)
  tab = open(address)
  shelve(tab, scoring(12, [3, 3, 3, 3, 3, 3, 0]))
  tab.press("w")
  expect tab.is_visible("18 of 21 stars, 5 spares left") and not tab.is_visible("Rewind")
}

test "a win counts during its cascade and is final, and a double click on Next farm buys no hint" {
  set_time_limit(2m)
  tab = open(address)
  crank(tab, ["D right"])
  tab.click("Crank A left")
  for key in ["u", "r"] { tab.press(key) }
  expect standing(tab) == "5 spares, 3 stars" and tab.count(css(".verdict")) == 0
  expect tab.is_disabled("Undo") and tab.is_disabled("Restart")
  wait(2s)
  expect tab.is_focused("Next farm")
  tab.double_click("Next farm")
  expect heading(tab)[0] == "Farm 2 of 7" and standing(tab) == "5 spares, 3 stars"
}

test "a season that's played through ends on its result, which leads on to a new one" {
  set_time_limit(5m)
  farms: List<List<Str>> = [
    ["D right", "A left"],
    ["A left", "A left", "A left", "A left"],
    ["N left", "N right", "C left", "G right", "B right"],
    ["B right", "G left", "C left"],
    ["C left", "E left", "G right", "A left"],
    ["H right", "B right", "H right", "D left"],
    ["A right", "D right", "C right", "E right"],
  ]

  tab = open(address)
  tab.click("Hint")
  for i, orders in farms {
    expect heading(tab) == ["Farm {i + 1} of 7", "Season 12"]
    crank(tab, orders)
    tab.double_click(if i == 6 { "Finish season" } else { "Next farm" })
  }

  for _ in 0..2 {
    earned = List.filled_by(7, i => tab.count(css(".result li:nth-child({i + 1}) .earned")))
    expect earned == [3, 0, 1, 3, 3, 3, 3] and tab.is_visible("16 of 21 stars, 4 spares left")
    expect heading(tab) == ["Finished", "Season 12"] and tab.address() == address
    reload(tab)
  }

  expect tab.stored(:local, "logbook") is none
  tab.click("New season")
  expect tab.address().starts_with("/?farm=season-") and tab.address() != address
  expect heading(tab)[0] == "Farm 1 of 7" and standing(tab) == "5 spares, 0 stars"
}

test "after a reload, Rewind waits until the paid hint that it's too late has been shown again" {
  set_time_limit(2m)
  tab = open(address)
  crank(tab, ["A left", "A left", "A left"])
  tab.click("Hint")
  reload(tab)
  tab.press("w")
  expect card(tab) == "Farm 1 of 7, 2 of 10, 3, 4 spares, 0 stars"
  expect not report(tab).starts_with("Hint") and not tab.is_visible("Rewind")
  expect prices(tab)[2] == "free"
  tab.click("Hint")
  expect report(tab).contains("can't be aligned in time") and tab.is_enabled("Rewind")
  expect standing(tab) == "4 spares, 0 stars"
  tab.press("w")
  expect card(tab) == "Farm 1 of 7, 4 of 10, 0, 2 spares, 0 stars"
  expect report(tab) == "Hint: Crank D right. It's the first of 2 moves that align the farm."
}
