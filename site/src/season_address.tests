// A season has an address of its own, and keeps apart from the tab's ordinary game.
import test_tabs
import ./player { choose, crank, facings, figures, has_notice, heading, open, reload, visit }

with test_tabs

test "a season's address opens its first farm, in any capitals, and never changes" {
  set_time_limit(2m)
  address = each("/?farm=season-12", "/?farm=SEASON-12")
  tab = open("/?farm=breeze-84")
  turbines = facings(tab)
  visit(tab, address)
  expect heading(tab) == ["Farm 1 of 7", "Season 12"] and figures(tab) == ["4 of 10", "0", "2"]
  expect facings(tab) == turbines and not has_notice(tab)
  crank(tab, ["D right", "A left"])
  tab.click("Next farm")
  reload(tab)
  expect heading(tab) == ["Farm 2 of 7", "Season 12"] and tab.address() == address
  expect tab.stored_keys(:local) == ["season/12"]
}

test "an address that names no season gets the notice" {
  tab = open(each("/?farm=season-100000", "/?farm=season"))
  expect heading(tab)[1] == "First Gust" and has_notice(tab)
}

test "a season drops the tab's game, and shares no move with the same farm as a wild one" {
  set_time_limit(2m)
  tab = open("/?farm=breeze-84")
  crank(tab, ["A left"])
  visit(tab, "/?farm=season-12")
  expect figures(tab)[1] == "0"
  crank(tab, ["A left", "A left"])
  tab.visit("/?farm=breeze-84")
  expect heading(tab) == ["Wild farm", "Breeze 84"] and figures(tab)[1] == "0"
  tab.visit("/?farm=season-12")
  choose(tab, "3. Dead Calm")
  tab.back()
  expect heading(tab)[1] == "Season 12" and figures(tab)[1] == "2"
}
