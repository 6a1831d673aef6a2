import test_tabs { BrowserTab, css }
import ./player { crank, figures, heading, open, shelve, visit }
import ./rules/seasons_played { scoring }

with test_tabs

test "the chart shows each farm's best score, and a worse game doesn't lower it" {
  set_time_limit(2m)
  tab = open("/?farm=4")

  crank(tab, ["B left", "A left"])
  tab.visit("/?farm=1")
  crank(tab, ["A right"])
  tab.click("Restart")
  crank(tab, ["F left", "F right", "A right"])
  tab.click("Farms")
  expect tab.texts(css(".total")) == ["6 of 36 stars"]
  earned = List.filled_by(5, i => tab.count(css(".stops .tile:nth-child({i + 1}) .earned")))
  expect earned == [3, 0, 0, 3, 0]
}

test "a wild farm is as large as its button says" {
  tab = open("/")
  tab.click("Farms")
  expect tab.is_visible("14 turbines, par 3")
  tab.click("Gale")
  expect tab.count(css(".pair")) == 14 and figures(tab)[2] == "3"
}

fn offers(tab: BrowserTab) -> List<Text> { tab.texts(css(".seasons strong, .best")) }

test "the chart shows the best finished season, and follows those that other tabs play" {
  set_time_limit(2m)
  tab = open("/")
  tab.click("Farms")
  expect offers(tab) == ["New season"]
  shelve(tab, scoring(12, [3, 0, 1, 3, 3, 3, 3], hints: 1))
  expect offers(tab) == ["New season", "Your best is season 12: 16 of 21 stars, 4 spares left."]
  expect tab.texts(css(".total")) == ["0 of 36 stars"]
  shelve(tab, scoring(2, [3, 3, 3, 3, 3, 1, 0]))
  shelve(tab, scoring(3, [3, 3, 3, 3, 3, 0, 0]))
  shelve(tab, scoring(4, [3, 3, 3, 3, 3, 3]))
  expect offers(tab)
    == ["New season", "Continue season 4", "Your best is season 2: 16 of 21 stars, 5 spares left."]
  tab.click("Continue season 4")
  expect heading(tab) == ["Farm 7 of 7", "Season 4"] and tab.address() == "/?farm=season-4"
}

test "the season to continue is the last that was played, and not the last that was looked at" {
  set_time_limit(2m)
  tab = open("/")
  for number in [20, 30, 10, 20] {
    visit(tab, "/?farm=season-{number}")
    tab.click("Crank A left")
  }

  tab.visit("/?farm=season-10")
  tab.click("Farms")
  tab.click("New season")
  expect heading(tab)[0] == "Farm 1 of 7" and figures(tab)[1] == "0"
  tab.click("Farms")
  expect offers(tab) == ["New season", "Continue season 20"]
}
