import test_tabs { css, role }
import ./player { choose, crank, figures, open }

with test_tabs

test "the chart shows each farm's best score, and a worse game doesn't lower it" {
  set_time_limit(2m)
  tab = open("/?farm=4")

  crank(tab, ["B left", "A left"])
  tab.visit("/?farm=1")
  crank(tab, ["A right"])
  tab.click("Restart")
  crank(tab, ["F left", "F right", "A right"])
  tab.click("Farms")
  expect tab.texts(css(".total")) == ["6 of 36 stars"]
  earned = List.filled_by(5, i => tab.count(css(".stops .tile:nth-child({i + 1}) .earned")))
  expect earned == [3, 0, 0, 3, 0]
}

test "choosing a farm opens it, and choosing the one that's open keeps its game" {
  tab = open("/")
  tab.click("Farms")
  tab.click(css(".tile strong", text: "3. Dead Calm"))
  expect not tab.is_visible(role(:dialog)) and tab.texts(css("h2")) == ["Dead Calm"]
  crank(tab, ["J right"])
  tab.click("Farms")
  tab.click(css(".tile[aria-current=true]"))
  expect figures(tab) == ["3 of 10", "1", "2"]
}

test "choosing the farm that's just been won, or been caught on, starts it afresh" {
  set_time_limit(2m)
  tab = open("/")
  crank(tab, ["A right"])
  choose(tab, "1. First Gust")
  expect figures(tab) == ["0 of 7", "0", "1"]
  crank(tab, ["A left", "A left", "A left"])
  expect tab.is_visible("Caught by the squall")
  choose(tab, "1. First Gust")
  expect figures(tab) == ["0 of 7", "0", "1"]
  tab.click("Farms")
  expect tab.name_of(css(".tile[aria-current=true] .stars")) == "3 of 3 stars"
  tab.click("Close")
  choose(tab, "12. Eye of the Storm")
  crank(tab, ["E left"])
  choose(tab, "12. Eye of the Storm")
  expect figures(tab) == ["6 of 19", "1", "5"]
}

test "a wild farm is as large as its button says" {
  tab = open("/")
  tab.click("Farms")
  expect tab.is_visible("14 turbines, par 3")
  tab.click("Gale")
  expect tab.count(css(".pair")) == 14 and figures(tab)[2] == "3"
}
