// A season gets one try, whatever is done with reloads, Back and storage.
import test_tabs { css }
import ./player {
  blank_tab_for, card, choose, crank, figures, is_warning, open, reload, report, shelve, standing,
  visit,
}
import ./rules/seasons_played { scoring }

with test_tabs

const address = "/?farm=season-12"

test "a season comes back as it stood after a reload, Continue, Back or closing its tab" {
  set_time_limit(3m)
  tab = open(address)
  crank(tab, ["D right"])
  tab.click("Crank A left")
  reload(tab)
  for key in ["u", "r", "f"] { tab.press(key) }
  tab.click("Continue season 12")
  expect card(tab) == "Farm 1 of 7, 10 of 10, 2, 5 spares, 3 stars"
  tab.click("Next farm")
  crank(tab, ["A left"])
  choose(tab, "3. Dead Calm")
  tab.click("Hint")
  expect report(tab).starts_with("Hint: ") and standing(tab) == ""
  crank(tab, ["A right"])
  tab.click("Undo")
  expect figures(tab)[1] == "0"
  tab.back()
  expect card(tab) == "Farm 2 of 7, 5 of 10, 1, 5 spares, 3 stars"
  tab.close()
  expect card(open(address)) == "Farm 2 of 7, 5 of 10, 1, 5 spares, 3 stars"
}

test "a damaged season starts afresh, and harms neither another nor the tour's stars" {
  set_time_limit(3m)
  damaged = each(
    `{"number":12,"steps":["hint"`,
    `{"number":12,"steps":["hint","go_on"],"turn":9223372036854775807}`,
    `{"number":12,"steps":["hint"],"ending":{"stars":21,"spares":5},"turn":2}`,
  )

  tab = blank_tab_for(:mouse)
  tab.store(:local, "season/12", damaged)
  tab.store(:local, "logbook", `{"best":{"1":3}}`)
  shelve(tab, scoring(13, [3]))
  tab.visit(address)
  expect card(tab) == "Farm 1 of 7, 4 of 10, 0, 5 spares, 0 stars"
  tab.click("Farms")
  expect tab.texts(css(".seasons strong, .best, .total"))
    == ["New season", "Continue season 13", "3 of 36 stars"]
  tab.click("Close")
  tab.click("Hint")
  reload(tab)
  expect standing(tab) == "4 spares, 0 stars" and not is_warning(tab)
}

test "with storage full, a season warns once, charges its spares, and is stored when there's room" {
  set_time_limit(3m)
  tab = blank_tab_for(:mouse)
  tab.set_storage_full(true)
  visit(tab, address)
  crank(tab, ["A left"])
  expect card(tab) == "Farm 1 of 7, 7 of 10, 1, 5 spares, 0 stars" and is_warning(tab)
  tab.click("Undo")
  expect card(tab) == "Farm 1 of 7, 4 of 10, 0, 4 spares, 0 stars" and is_warning(tab)
  tab.click("Dismiss")
  choose(tab, "3. Dead Calm")
  choose(tab, "Continue season 12")
  tab.click("Hint")
  expect standing(tab) == "3 spares, 0 stars" and not is_warning(tab)

  // Another season gets its own warning.
  choose(tab, "New season")
  tab.click("Hint")
  expect is_warning(tab)
  tab.back()
  tab.set_storage_full(false)
  tab.click("Dismiss")
  crank(tab, ["A left"])
  expect not is_warning(tab)

  // And so does this one, if storage fills up again.
  tab.set_storage_full(true)
  crank(tab, ["A left"])
  expect is_warning(tab)
  reload(tab)
  expect card(tab) == "Farm 1 of 7, 7 of 10, 1, 3 spares, 0 stars"
  expect tab.stored_keys(:local) == ["season/12"]
}

test "steps that couldn't be stored never replace those that another tab has stored since" {
  set_time_limit(2m)
  tab = open(address)
  tab.click("Hint")
  tab.set_storage_full(true)
  crank(tab, ["A left", "A left"])
  expect figures(tab)[1] == "2" and is_warning(tab)
  tab.set_storage_full(false)
  shelve(tab, scoring(12, [3], hints: 1))
  expect card(tab) == "Farm 2 of 7, 4 of 10, 0, 4 spares, 3 stars"
}
