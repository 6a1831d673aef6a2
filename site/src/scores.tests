import test_tabs { css, wait }
import ./player { blank_tab_for, crank, heading, open, visit }

with test_tabs

test "a win counts even if the page is left during its cascade" {
  tab = open("/")
  tab.click("Crank A right")
  tab.reload()
  expect heading(tab)[0] == "Farm 2 of 12"
}

test "two tabs that play at once each save their own farm's score, and a wild farm saves none" {
  set_time_limit(2m)
  (first, second) = (open("/?farm=1"), open("/?farm=4"))
  crank(second, ["B left"])
  crank(first, ["F left", "F right"])
  expect first.stored(:local, "logbook") is none
  first.click("Crank A right")
  second.click("Crank A left")
  wait(2s)
  expect first.stored(:local, "logbook") == `{"best":{"1":1,"4":3}}`
  visit(second, "/?farm=breeze-7")
  crank(second, ["C right", "B left"])
  expect second.name_of(css(".stars")) == "3 of 3 stars"
  expect second.stored(:local, "logbook") == `{"best":{"1":1,"4":3}}`
}

test "where nothing can be stored, a win on the tour is said to be unsaved, and a wild one isn't" {
  set_time_limit(2m)
  warning = "Your changes couldn't be saved on this device."
  tab = open("/?farm=breeze-7")
  tab.set_storage_full(true)
  crank(tab, ["C right", "B left"])
  expect tab.is_visible("Next farm") and not tab.has_text(css("body"), warning)
  visit(tab, "/?farm=1")
  crank(tab, ["A right"])
  expect tab.has_text(css("body"), warning)
}

test "a bad address or a damaged logbook still gives a game" {
  tab = open("/?farm=99")
  expect heading(tab)[0] == "Farm 1 of 12"
  tab.store(:local, "logbook", `{"best": {"1": 17}}`)
  tab.reload()
  expect heading(tab)[0] == "Farm 1 of 12"
}

test "one bad score spoils the logbook, and the next win sets its text aside" {
  spoiled = `{"best":{"1":17,"2":3}}`
  tab = blank_tab_for(:mouse)
  tab.store(:local, "logbook", spoiled)
  tab.visit("/")
  expect heading(tab)[1] == "First Gust"
  tab.click("Farms")
  expect tab.texts(css(".total")) == ["0 of 36 stars"]
  tab.click("Close")
  crank(tab, ["A right"])
  tab.click("Farms")
  expect tab.texts(css(".total")) == ["3 of 36 stars"]
  expect tab.stored(:local, "logbook") == `{"best":{"1":3}}`
  expect tab.stored(:local, "logbook.unread") == spoiled
}
