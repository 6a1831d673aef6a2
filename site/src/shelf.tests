// A season gets one try, whatever is done with reloads, Back, tabs and storage.
import json
import test_tabs { css, wait }
import ./player {
  blank_tab_for, card, choose, crank, figures, is_warning, open, reload, report, shelve, standing,
  visit,
}
import ./rules/seasons_played { scoring }

with test_tabs

const address = "/?farm=season-12"

test "a season comes back as it stood after a reload, Continue, Back or closing its tab" {
  set_time_limit(3m)
  tab = open(address)
  crank(tab, ["D right"])
  tab.click("Crank A left")
  reload(tab)
  for key in ["u", "r", "f"] { tab.press(key) }
  tab.click("Continue season 12")
  expect card(tab) == "Farm 1 of 7, 10 of 10, 2, 5 spares, 3 stars"
  tab.click("Next farm")
  crank(tab, ["A left"])
  choose(tab, "3. Dead Calm")
  tab.click("Hint")
  expect report(tab).starts_with("Hint: ") and standing(tab) == ""
  crank(tab, ["A right"])
  tab.click("Undo")
  expect figures(tab)[1] == "0"
  tab.back()
  expect card(tab) == "Farm 2 of 7, 5 of 10, 1, 5 spares, 3 stars"
  tab.close()
  expect card(open(address)) == "Farm 2 of 7, 5 of 10, 1, 5 spares, 3 stars"
}

test "two tabs share a season, and each follows the other" {
  set_time_limit(2m)
  tabs = [open(address), open(address)]
  crank(tabs[0], ["A left"])
  for tab in tabs {
    expect card(tab) == "Farm 1 of 7, 7 of 10, 1, 5 spares, 0 stars"
  }

  tabs[1].click("Undo")
  for tab in tabs {
    expect card(tab) == "Farm 1 of 7, 4 of 10, 0, 4 spares, 0 stars"
  }

  for tab in tabs { reload(tab) }
  for tab in tabs {
    expect card(tab) == "Farm 1 of 7, 4 of 10, 0, 4 spares, 0 stars"
  }

  for tab in tabs { tab.click("Hint") }
  for tab in tabs {
    expect report(tab).starts_with("Hint: Crank D right") and standing(tab) == "3 spares, 0 stars"
  }
}

test "a press in a tab that has missed a step only brings it up to date" {
  set_time_limit(2m)
  tab = open(address)
  crank(tab, ["A left"])
  ahead = json.encode(Diary.of(scoring(12, [3], hints: 1), 1))
  tab.store(:local, "season/12", ahead, is_heard: false)
  tab.click(each("Crank A left", "Undo", "Hint"))
  expect card(tab) == "Farm 2 of 7, 4 of 10, 0, 4 spares, 3 stars"
  expect tab.stored(:local, "season/12") == ahead and not report(tab).starts_with("Hint")
}

test "two tabs that both press Rewind pay for it once, even if one has missed the other's" {
  set_time_limit(2m)
  tabs = [open(address), open(address)]
  crank(tabs[0], ["A left", "A left", "A left", "A left"])
  expect tabs.all(tab => tab.is_enabled("Rewind"))
  caught = tabs[0].stored(:local, "season/12") else panic("nothing was stored")
  for tab in tabs { tab.press("w") }
  expect tabs.all(tab => card(tab) == "Farm 1 of 7, 4 of 10, 0, 3 spares, 0 stars")
  rewound = tabs[0].stored(:local, "season/12") else panic("nothing was stored")
  tabs[0].close()
  tabs[1].store(:local, "season/12", caught)
  tabs[1].store(:local, "season/12", rewound, is_heard: false)
  wait(500ms)
  tabs[1].click("Rewind")
  expect card(tabs[1]) == "Farm 1 of 7, 4 of 10, 0, 3 spares, 0 stars"
  expect tabs[1].stored(:local, "season/12") == rewound
}

test "a damaged season starts afresh, and harms neither another nor the tour's stars" {
  set_time_limit(3m)
  damaged = each(
    `{"number":12,"steps":["hint"`,
    `{"number":12,"steps":["hint","go_on"],"turn":9223372036854775807}`,
    `{"number":12,"steps":["hint"],"ending":{"stars":21,"spares":5},"turn":2}`,
  )

  tab = blank_tab_for(:mouse)
  tab.store(:local, "season/12", damaged)
  tab.store(:local, "logbook", `{"best":{"1":3}}`)
  shelve(tab, scoring(13, [3]))
  tab.visit(address)
  expect card(tab) == "Farm 1 of 7, 4 of 10, 0, 5 spares, 0 stars"
  tab.click("Farms")
  expect tab.texts(css(".seasons strong, .best, .total"))
    == ["New season", "Continue season 13", "3 of 36 stars"]
  tab.click("Close")
  tab.click("Hint")
  reload(tab)
  expect standing(tab) == "4 spares, 0 stars" and not is_warning(tab)
}

test "with storage full, a season warns once, charges its spares, and is stored when there's room" {
  set_time_limit(3m)
  tab = blank_tab_for(:mouse)
  tab.set_storage_full(true)
  visit(tab, address)
  crank(tab, ["A left"])
  expect card(tab) == "Farm 1 of 7, 7 of 10, 1, 5 spares, 0 stars" and is_warning(tab)
  tab.click("Undo")
  expect card(tab) == "Farm 1 of 7, 4 of 10, 0, 4 spares, 0 stars" and is_warning(tab)
  tab.click("Dismiss")
  choose(tab, "3. Dead Calm")
  choose(tab, "Continue season 12")
  tab.click("Hint")
  expect standing(tab) == "3 spares, 0 stars" and not is_warning(tab)

  // Another season gets its own warning.
  choose(tab, "New season")
  tab.click("Hint")
  expect is_warning(tab)
  tab.back()
  tab.set_storage_full(false)
  tab.click("Dismiss")
  crank(tab, ["A left"])
  expect not is_warning(tab)

  // And so does this one, if storage fills up again.
  tab.set_storage_full(true)
  crank(tab, ["A left"])
  expect is_warning(tab)
  reload(tab)
  expect card(tab) == "Farm 1 of 7, 7 of 10, 1, 3 spares, 0 stars"
  expect tab.stored_keys(:local) == ["season/12"]
}

test "steps that couldn't be stored never replace those that another tab has stored since" {
  set_time_limit(2m)
  tab = open(address)
  tab.click("Hint")
  tab.set_storage_full(true)
  crank(tab, ["A left", "A left"])
  expect figures(tab)[1] == "2" and is_warning(tab)
  tab.set_storage_full(false)
  shelve(tab, scoring(12, [3], hints: 1))
  expect card(tab) == "Farm 2 of 7, 4 of 10, 0, 4 spares, 3 stars"
}

test "Rewind's hint shows only in the tab that pressed it, and is free in the other" {
  set_time_limit(2m)
  (first, second) = (open(address), open(address))
  crank(first, ["A left", "A left", "A left", "A left"])
  first.press("w")
  rewound = "Farm 1 of 7, 4 of 10, 0, 3 spares, 0 stars"
  hint = "Hint: Crank D right. It's the first of 2 moves that align the farm."
  expect card(first) == rewound and report(first) == hint
  expect card(second) == rewound and not report(second).starts_with("Hint")
  expect second.texts(css("[aria-label=Hint] small")) == ["free"]
  second.click("Hint")
  expect card(second) == rewound and report(second) == hint
}
