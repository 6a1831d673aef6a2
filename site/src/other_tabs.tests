// Tabs that have the same season open follow each other.
import json
import test_tabs { css, wait }
import ./player { card, crank, open, reload, report, standing }
import ./rules/diary { Diary }
import ./rules/seasons_played { scoring }

with test_tabs

const address = "/?farm=season-12"

test "two tabs share a season, and each follows the other" {
  set_time_limit(2m)
  tabs = [open(address), open(address)]
  crank(tabs[0], ["A left"])
  for tab in tabs {
    expect card(tab) == "Farm 1 of 7, 7 of 10, 1, 5 spares, 0 stars"
  }

  tabs[1].click("Undo")
  for tab in tabs {
    expect card(tab) == "Farm 1 of 7, 4 of 10, 0, 4 spares, 0 stars"
  }

  for tab in tabs { reload(tab) }
  for tab in tabs {
    expect card(tab) == "Farm 1 of 7, 4 of 10, 0, 4 spares, 0 stars"
  }

  for tab in tabs { tab.click("Hint") }
  for tab in tabs {
    expect report(tab).starts_with("Hint: Crank D right") and standing(tab) == "3 spares, 0 stars"
  }
}

test "a press in a tab that has missed a step only brings it up to date" {
  set_time_limit(2m)
  tab = open(address)
  crank(tab, ["A left"])
  ahead = json.encode(Diary.of(scoring(12, [3], hints: 1), 1))
  tab.store(:local, "season/12", ahead, is_heard: false)
  tab.click(each("Crank A left", "Undo", "Hint"))
  expect card(tab) == "Farm 2 of 7, 4 of 10, 0, 4 spares, 3 stars"
  expect tab.stored(:local, "season/12") == ahead and not report(tab).starts_with("Hint")
}

test "two tabs that both press Rewind pay for it once, even if one has missed the other's" {
  set_time_limit(2m)
  tabs = [open(address), open(address)]
  crank(tabs[0], ["A left", "A left", "A left", "A left"])
  expect tabs.all(tab => tab.is_enabled("Rewind"))
  caught = tabs[0].stored(:local, "season/12") else panic("nothing was stored")
  for tab in tabs { tab.press("w") }
  expect tabs.all(tab => card(tab) == "Farm 1 of 7, 4 of 10, 0, 3 spares, 0 stars")
  rewound = tabs[0].stored(:local, "season/12") else panic("nothing was stored")
  tabs[0].close()
  tabs[1].store(:local, "season/12", caught)
  tabs[1].store(:local, "season/12", rewound, is_heard: false)
  wait(500ms)
  tabs[1].click("Rewind")
  expect card(tabs[1]) == "Farm 1 of 7, 4 of 10, 0, 3 spares, 0 stars"
  expect tabs[1].stored(:local, "season/12") == rewound
}

test "Rewind's hint shows only in the tab that pressed it, and is free in the other" {
  set_time_limit(2m)
  (first, second) = (open(address), open(address))
  crank(first, ["A left", "A left", "A left", "A left"])
  first.press("w")
  rewound = "Farm 1 of 7, 4 of 10, 0, 3 spares, 0 stars"
  hint = "Hint: Crank D right. It's the first of 2 moves that align the farm."
  expect card(first) == rewound and report(first) == hint
  expect card(second) == rewound and not report(second).starts_with("Hint")
  expect second.texts(css("[aria-label=Hint] small")) == ["free"]
  second.click("Hint")
  expect card(second) == rewound and report(second) == hint
}
