import test_tabs { css, role, wait }
import ./player { choose, countdown, crank, facings, figures, heading, open }

with test_tabs

test "Next farm goes on to the second, and Back returns to a fresh first" {
  tab = open("/")
  expect not tab.is_visible("Next farm")
  crank(tab, ["A right"])
  expect heading(tab) == ["Farm 1 of 12", "First Gust"] and tab.is_focused("Next farm")
  tab.click("Next farm")
  expect heading(tab) == ["Farm 2 of 12", "Crooked Lane"] and tab.address() == "/?farm=2"
  expect figures(tab) == ["0 of 7", "0", "2"] and countdown(tab) == "Squall in 4 moves"
  tab.back()
  expect heading(tab) == ["Farm 1 of 12", "First Gust"] and figures(tab) == ["0 of 7", "0", "1"]
}

test "the last farm can be won in par, and leads on to a wild one" {
  set_time_limit(2m)
  tab = open("/?farm=12")
  crank(tab, ["E left", "B left", "A right", "C right", "B left"])
  expect figures(tab) == ["19 of 19", "5", "5"] and tab.name_of(css(".stars")) == "3 of 3 stars"
  tab.click("Next farm")
  expect tab.address().starts_with("/?farm=tempest-") and figures(tab)[1..] == ["0", "4"]
}

test "going back during a cascade leaves none of it on the other farm" {
  tab = open("/")
  crank(tab, ["A right"])
  tab.click("Next farm")
  tab.click("Crank A left")
  tab.back()
  wait(250ms)
  expect figures(tab) == ["0 of 7", "0", "1"] and facings(tab)[0] == "A is 1 notch left"
}

test "a preview doesn't follow the player to another farm" {
  tab = open("/")
  tab.click("Farms")
  tab.click("Breeze")
  tab.press("down")
  expect tab.count(css(".aimed")) == 1
  tab.back()
  expect tab.count(css(".aimed")) == 0
}

test "choosing a farm opens it, and choosing the one that's open keeps its game" {
  tab = open("/")
  tab.click("Farms")
  tab.click(css(".tile strong", text: "3. Dead Calm"))
  expect not tab.is_visible(role(:dialog)) and tab.texts(css("h2")) == ["Dead Calm"]
  crank(tab, ["J right"])
  tab.click("Farms")
  tab.click(css(".tile[aria-current=true]"))
  expect figures(tab) == ["3 of 10", "1", "2"]
}

test "choosing the farm that's just been won, or been caught on, starts it afresh" {
  set_time_limit(2m)
  tab = open("/")
  crank(tab, ["A right"])
  choose(tab, "1. First Gust")
  expect figures(tab) == ["0 of 7", "0", "1"]
  crank(tab, ["A left", "A left", "A left"])
  expect tab.is_visible("Caught by the squall")
  choose(tab, "1. First Gust")
  expect figures(tab) == ["0 of 7", "0", "1"]
  tab.click("Farms")
  expect tab.name_of(css(".tile[aria-current=true] .stars")) == "3 of 3 stars"
  tab.click("Close")
  choose(tab, "12. Eye of the Storm")
  crank(tab, ["E left"])
  choose(tab, "12. Eye of the Storm")
  expect figures(tab) == ["6 of 19", "1", "5"]
}

test "choosing the open farm during its winning cascade starts it afresh, and keeps the stars" {
  tab = open("/?farm=1")
  tab.click("Crank A right")
  choose(tab, "1. First Gust")
  expect figures(tab) == ["0 of 7", "0", "1"]
  wait(2s)
  expect figures(tab) == ["0 of 7", "0", "1"] and tab.count(css(".verdict")) == 0
  tab.click("Farms")
  expect tab.texts(css(".total")) == ["3 of 36 stars"]
}
