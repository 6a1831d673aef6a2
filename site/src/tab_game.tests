// A tab keeps its game through a reload.
import test_tabs { BrowserTab, css, wait }
import ./player {
  blank_tab_for, card, choose, countdown, crank, facings, figures, has_notice, heading, is_warning,
  open, reload, report, visit,
}

with test_tabs

test "a game comes back from the middle of a cascade, and can be undone and won" {
  set_time_limit(3m)
  tab = open("/?farm=12")
  crank(tab, ["E left"])
  tab.click("Crank B left")
  wait(250ms)
  expect figures(tab)[0] != "10 of 19"
  tab.reload()
  expect figures(tab) == ["10 of 19", "2", "5"] and countdown(tab) == "Squall in 5 moves"
  tab.click("Undo")
  reload(tab)
  expect figures(tab) == ["6 of 19", "1", "5"]
  crank(tab, ["B left", "A right", "C right", "B left"])
  expect tab.name_of(css(".stars")) == "3 of 3 stars"
  reload(tab)
  expect figures(tab) == ["3 of 19", "0", "5"]
  expect tab.stored(:local, "logbook") == `{"best":{"12":3}}`
}

test "a caught game comes back caught, and Restart is final" {
  set_time_limit(2m)
  tab = open("/")
  crank(tab, ["A left", "A left", "A left"])
  was = facings(tab)
  reload(tab)
  expect tab.is_visible("Caught by the squall") and figures(tab) == ["3 of 7", "3", "1"]
  expect facings(tab) == was
  tab.click("Undo")
  expect figures(tab) == ["3 of 7", "2", "1"] and countdown(tab) == "Squall in 1 move"
  tab.click("Restart")
  reload(tab)
  expect figures(tab) == ["0 of 7", "0", "1"] and tab.is_disabled("Undo")
}

test "a game comes back with no hint and no preview" {
  tab = open("/?farm=4")
  crank(tab, ["B left"])
  tab.click("Hint")
  tab.press("down")
  expect tab.count(css(".aimed")) == 1 and tab.count(css(".beckoning")) == 1
  reload(tab)
  expect tab.count(css(".aimed, .beckoning")) == 0 and report(tab).starts_with("Point at")
  expect figures(tab)[1] == "1"
}

test "each tab has its own game, which isn't in its address" {
  set_time_limit(2m)
  address = "/?farm=gale-4821"
  (first, second) = (open(address), open(address))
  crank(first, ["A left"])
  reload(first)
  reload(second)
  expect figures(first) == ["7 of 14", "1", "3"] and figures(second) == ["4 of 14", "0", "3"]
  expect first.address() == address and second.address() == address
}

test "opening another farm drops the game" {
  set_time_limit(2m)
  tab = open("/?farm=12")
  crank(tab, ["E left"])
  if each(true, false) {
    choose(tab, "3. Dead Calm")
    tab.back()
  } else {
    tab.visit("/?farm=3")
    expect figures(tab)[1] == "0"
    tab.visit("/?farm=12")
  }

  reload(tab)
  expect tab.is_visible("Eye of the Storm") and figures(tab) == ["3 of 19", "0", "5"]
}

test "a game that comes back never hides the notice of a new address" {
  tab = open("/")
  crank(tab, ["A left"])
  visit(tab, "/?farm=fog-1")
  expect has_notice(tab) and figures(tab)[1] == "0"
  crank(tab, ["A left"])
  reload(tab)
  expect not has_notice(tab) and figures(tab)[1] == "1"
}

test "a game that was damaged, or has been won, starts afresh with no warning and no stars" {
  set_time_limit(2m)
  (cranks, moves) = each(
    (`[{"turbine":0,"side":"left"}]`, "1"),
    (`[{"turbine":0,"side":"left"}`, "0"),
    (`[{"turbine":0,"side":"up"}]`, "0"),
    (`[{"turbine":0.5,"side":"left"}]`, "0"),
    (`[{"turbine":9223372036854775807,"side":"left"}]`, "0"),
    (`[{"turbine":0,"side":"right"}]`, "0"),
    ("null", "0"),
  )

  tab = open("/?farm=1")
  tab.store(:tab, "game", "\{\"farm\":\"1\",\"asked_for\":\"1\",\"cranks\":{cranks}}")
  reload(tab)
  expect figures(tab)[1] == moves and tab.stored(:local, "logbook") is none
  expect tab.screen().ends_with("[Hint]") and not is_warning(tab)
}

test "with storage full from the start, play goes on with no warning" {
  tab = blank_tab_for(:mouse)
  tab.set_storage_full(true)
  visit(tab, "/?farm=gale-4821")
  crank(tab, ["A left"])
  expect figures(tab) == ["7 of 14", "1", "3"] and not is_warning(tab)
  reload(tab)
  expect figures(tab) == ["4 of 14", "0", "3"] and not is_warning(tab)
}

test "if storage fills up during a game, a reload doesn't go back to an earlier move" {
  set_time_limit(2m)
  tab = open("/?farm=2")
  crank(tab, ["G left", "F left"])
  tab.set_storage_full(true)
  tab.click("Crank G left")
  expect figures(tab)[1] == "3" and not is_warning(tab)
  reload(tab)
  expect figures(tab) == ["0 of 7", "0", "2"]
}

// The first farm has stars, and a second game there has one move.
fn replaying_first_farm(address: Str) -> BrowserTab {
  tab = open(address)
  crank(tab, ["A right"])
  tab.click("Restart")
  crank(tab, ["B left"])
  tab
}

test "at an address that names no farm, a game comes back even if its farm has stars" {
  set_time_limit(2m)
  (address, is_stray) = each(("/", false), ("/?farm=99", true))
  tab = replaying_first_farm(address)
  reload(tab)
  expect card(tab) == "First Gust, 3 of 7, 1" and not has_notice(tab)
  tab.click("Farms")
  expect tab.is_visible("3 of 36 stars")
  tab.click("Close")
  tab.click("Undo")
  crank(tab, ["A right"])
  reload(tab)
  expect card(tab) == "Crooked Lane, 0 of 7, 0" and has_notice(tab) == is_stray
}

test "with no move to bring back, or on arriving from another address, the tour goes on" {
  set_time_limit(3m)
  (left_at, way) = each(
    ("/", "Undo"),
    ("/?farm=1", "/"),
    ("/", "/?farm=99"),
    ("/?farm=99", "/"),
    ("/?farm=99", "/?farm=98"),
    ("/?from=friend", "/"),
  )

  tab = replaying_first_farm(left_at)
  if way == "Undo" { tab.click(way) } else { tab.visit(way) }
  if way == "Undo" { tab.reload() }
  expect card(tab) == "Crooked Lane, 0 of 7, 0"
}

test "a game comes back after another tab has won its farm, and the tour still goes on from there" {
  set_time_limit(3m)
  tab = open("/")
  crank(tab, ["B left"])
  tab.store(:local, "logbook", `{"best":{"1":3}}`)
  for _ in 0..2 { reload(tab) }
  expect card(tab) == "First Gust, 3 of 7, 1" and tab.address() == "/"
  (tile, opened) =
    each(("1. First Gust", "First Gust, 3 of 7, 1"), ("2. Crooked Lane", "Crooked Lane, 0 of 7, 0"))

  choose(tab, tile)
  expect card(tab) == opened
  tab.back()
  expect card(tab) == "Crooked Lane, 0 of 7, 0"
}

test "a season drops the tab's game, and shares no move with the same farm as a wild one" {
  set_time_limit(2m)
  tab = open("/?farm=breeze-84")
  crank(tab, ["A left"])
  visit(tab, "/?farm=season-12")
  expect figures(tab)[1] == "0"
  crank(tab, ["A left", "A left"])
  tab.visit("/?farm=breeze-84")
  expect heading(tab) == ["Wild farm", "Breeze 84"] and figures(tab)[1] == "0"
  tab.visit("/?farm=season-12")
  choose(tab, "3. Dead Calm")
  tab.back()
  expect heading(tab)[1] == "Season 12" and figures(tab)[1] == "2"
}
