import test_tabs { css, role, wait }
import ./player {
  blank_tab_for, countdown, crank, facings, figures, has_notice, heading, open, report, visit,
}
import ./rules/place { Place }
import ./words

with test_tabs

test "Next farm goes on to the second, and Back returns to a fresh first" {
  tab = open("/")
  expect not tab.is_visible("Next farm")
  crank(tab, ["A right"])
  expect heading(tab) == ["Farm 1 of 12", "First Gust"] and tab.is_focused("Next farm")
  tab.click("Next farm")
  expect heading(tab) == ["Farm 2 of 12", "Crooked Lane"] and tab.address() == "/?farm=2"
  expect figures(tab) == ["0 of 7", "0", "2"] and countdown(tab) == "Squall in 4 moves"
  tab.back()
  expect heading(tab) == ["Farm 1 of 12", "First Gust"] and figures(tab) == ["0 of 7", "0", "1"]
}

test "a win counts even if the page is left during its cascade" {
  tab = open("/")
  tab.click("Crank A right")
  tab.reload()
  expect heading(tab)[0] == "Farm 2 of 12"
}

test "two tabs that play at once each save their own farm's score, and a wild farm saves none" {
  set_time_limit(2m)
  (first, second) = (open("/?farm=1"), open("/?farm=4"))
  crank(second, ["B left"])
  crank(first, ["F left", "F right"])
  expect first.stored(:local, "logbook") is none
  first.click("Crank A right")
  second.click("Crank A left")
  wait(2s)
  expect first.stored(:local, "logbook") == `{"best":{"1":1,"4":3}}`
  visit(second, "/?farm=breeze-7")
  crank(second, ["C right", "B left"])
  expect second.name_of(css(".stars")) == "3 of 3 stars"
  expect second.stored(:local, "logbook") == `{"best":{"1":1,"4":3}}`
}

test "where nothing can be stored, a win on the tour is said to be unsaved, and a wild one isn't" {
  set_time_limit(2m)
  notice = "Your changes couldn't be saved on this device."
  tab = open("/?farm=breeze-7")
  tab.set_storage_full(true)
  crank(tab, ["C right", "B left"])
  expect tab.is_visible("Next farm") and not tab.has_text(css("body"), notice)
  visit(tab, "/?farm=1")
  crank(tab, ["A right"])
  expect tab.has_text(css("body"), notice)
}

test "going back during a cascade leaves none of it on the other farm" {
  tab = open("/")
  crank(tab, ["A right"])
  tab.click("Next farm")
  tab.click("Crank A left")
  tab.back()
  wait(250ms)
  expect figures(tab) == ["0 of 7", "0", "1"] and facings(tab)[0] == "A is 1 notch left"
}

test "an address opens its wild farm" {
  tab = open("/?farm=breeze-7")
  expect heading(tab) == ["Wild farm", "Breeze 7"] and figures(tab) == ["4 of 10", "0", "2"]
}

test "capitals don't matter in a wild farm's name" {
  tab = open(each("/?farm=Gale-4821", "/?farm=GALE-4821"))
  expect heading(tab)[1] == "Gale 4821" and figures(tab) == ["4 of 14", "0", "3"]
  expect not has_notice(tab)
}

test "an address that names no farm says so, for as long as no move has been made" {
  set_time_limit(2m)
  tab = open(each("/?farm=13", "/?farm=gale-100000", "/?farm=fog-1"))
  expect heading(tab)[1] == "First Gust" and has_notice(tab)
  crank(tab, ["A left"])
  tab.hover("Undo")
  expect not has_notice(tab)
  tab.click("Undo")
  expect has_notice(tab)
}

test "the notice is an alert, gives way to a preview or a hint, and goes with its address" {
  tab = open("/?farm=%FF")
  expect tab.texts(role(:alert)) == [player.notice]
  tab.hover("Crank A left")
  expect report(tab).starts_with("Crank A left: ") and not has_notice(tab)
  tab.click("Farms")
  tab.click(css(".tile[aria-current=true]"))
  tab.hover("Undo")
  expect tab.address() == "/?farm=1" and not has_notice(tab)
  tab.back()
  expect has_notice(tab)
  tab.click("Hint")
  expect report(tab).starts_with("Hint: ") and not has_notice(tab)
}

test "an address with no farm in it, or an empty one, gets no notice" {
  tab = open(each("/", "/?farm=", "/?from=fog-1"))
  expect heading(tab)[1] == "First Gust" and not has_notice(tab)
}

// The browser makes its farms in JavaScript, and the tests of the rules run as native code.
test "a wild farm is the same in the browser as in the tests of the rules" {
  code = each("breeze-0", "gale-4821", "tempest-99999")
  named = Place.from_code(code) else panic("{code} names no farm")
  start = named.puzzle().start.turbines
  expected = List.filled_by(start.size, i => words.facing(i, start[i].facing))
  expect facings(open("/?farm={code}")) == expected
}

test "a bad address or a damaged logbook still gives a game" {
  tab = open("/?farm=99")
  expect heading(tab)[0] == "Farm 1 of 12"
  tab.store(:local, "logbook", `{"best": {"1": 17}}`)
  tab.reload()
  expect heading(tab)[0] == "Farm 1 of 12"
}

test "the last farm can be won in par, and leads on to a wild one" {
  set_time_limit(2m)
  tab = open("/?farm=12")
  crank(tab, ["E left", "B left", "A right", "C right", "B left"])
  expect figures(tab) == ["19 of 19", "5", "5"] and tab.name_of(css(".stars")) == "3 of 3 stars"
  tab.click("Next farm")
  expect tab.address().starts_with("/?farm=tempest-") and figures(tab)[1..] == ["0", "4"]
}

test "a preview doesn't follow the player to another farm" {
  tab = open("/")
  tab.click("Farms")
  tab.click("Breeze")
  tab.press("down")
  expect tab.count(css(".aimed")) == 1
  tab.back()
  expect tab.count(css(".aimed")) == 0
}

test "one bad score spoils the logbook, and the next win sets its text aside" {
  spoiled = `{"best":{"1":17,"2":3}}`
  tab = blank_tab_for(:mouse)
  tab.store(:local, "logbook", spoiled)
  tab.visit("/")
  expect heading(tab)[1] == "First Gust"
  tab.click("Farms")
  expect tab.texts(css(".total")) == ["0 of 36 stars"]
  tab.click("Close")
  crank(tab, ["A right"])
  tab.click("Farms")
  expect tab.texts(css(".total")) == ["3 of 36 stars"]
  expect tab.stored(:local, "logbook") == `{"best":{"1":3}}`
  expect tab.stored(:local, "logbook.unread") == spoiled
}
