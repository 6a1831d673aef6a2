import json
import test_tabs { BoundingBox, BrowserTab, css, wait }
import ./picture/camera { Point }
import ./player { Pointer, blank_tab_for, card, crank, figures, open, press, report, shelve }
import ./rules/farm { Crank }
import ./rules/kept { Kept }
import ./rules/season { Season }

with test_tabs

const slip = Crank { turbine: 0, side: :left }
const caught = "Farm 1 of 7, 2 of 10, 4, 5 spares, 0 stars"

// Season 12, whose first farm is Breeze 84, with A cranked left this many times.
fn season_after(moves: Int) -> Season {
  var season = Season(12)
  for _ in 0..moves { expect season.apply(:crank(slip)) }
  season
}

// Leaves the cascade of the fourth and last move playing, on a laptop or on a phone.
fn about_to_be_caught(code: Str, pointer: Pointer) -> BrowserTab {
  tab = blank_tab_for(pointer)
  if pointer == :finger { tab.resize(390, 800) }
  shelve(tab, season_after(3))
  tab.store(:tab, "game", json.encode(Kept.of(season_after(3).visit, code)))
  tab.visit("/?farm={code}")
  wait(250ms)
  tab.click("Crank A left")
  tab
}

// It comes with a frame, and those are 250 ms apart.
fn wait_for_verdict(tab: BrowserTab) {
  for _ in 0..8 {
    wait(250ms)
    if tab.count(css(".verdict")) > 0 { return }
  }

  panic("there's no verdict")
}

fn middle_of(box: BoundingBox) -> Point {
  Point { x: box.x + box.width / 2.0, y: box.y + box.height / 2.0 }
}

test "a press that was meant for Restart or Hint neither gives up the farm nor buys a Rewind" {
  set_time_limit(3m)
  pointer = each(Pointer.mouse, :finger)
  tab = about_to_be_caught("season-12", pointer)
  meant = middle_of(tab.bounding_box(each("Restart", "Hint")))
  wait_for_verdict(tab)
  wait(200ms)
  press(tab, pointer, meant)
  expect card(tab) == caught
}

test "a second after the verdict, one press goes on or rewinds" {
  set_time_limit(3m)
  pointer = each(Pointer.mouse, :finger)
  (tool, after) = each(
    ("Next farm", "Farm 2 of 7, 4 of 10, 0, 5 spares, 0 stars"),
    ("Rewind", "Farm 1 of 7, 4 of 10, 0, 3 spares, 0 stars"),
  )

  tab = about_to_be_caught("season-12", pointer)
  wait_for_verdict(tab)
  wait(1s)
  press(tab, pointer, middle_of(tab.bounding_box(tool)))
  expect card(tab) == after
  expect report(tab).starts_with("Hint: Crank D right") == (tool == "Rewind")
}

test "keys work as soon as the verdict shows" {
  set_time_limit(3m)
  tab = about_to_be_caught("season-12", :mouse)
  wait_for_verdict(tab)
  wait(200ms)
  key = each("w", "enter", "space")
  if key == "w" { tab.press(key) } else { tab.press_in("Rewind", key) }
  expect card(tab) == "Farm 1 of 7, 4 of 10, 0, 3 spares, 0 stars"
  expect report(tab).starts_with("Hint: Crank D right")
}

type News = cascade_ends | reload | other_tab

// Each is a way to be shown as caught without having pressed anything on the card.
fn be_caught(tab: BrowserTab, news: News) {
  match news {
    :cascade_ends => wait_for_verdict(tab)
    :reload => tab.reload()
    :other_tab => {
      shelve(tab, season_after(3))
      shelve(tab, season_after(4))
    }
  }
}

test "for half a second after the squall no press on the row does anything, and then one does" {
  set_time_limit(3m)
  pointer = each(Pointer.mouse, :finger)
  (code, news) = each(
    ("season-12", News.cascade_ends),
    ("season-12", News.reload),
    ("season-12", News.other_tab),
    ("breeze-84", News.cascade_ends),
  )

  tab = about_to_be_caught(code, pointer)
  be_caught(tab, news)
  shown = tab.screen()
  for pause in [0ms, 480ms] {
    wait(pause)
    for button in tab.bounding_boxes(css(".tools button")) {
      press(tab, pointer, middle_of(button))
      expect tab.screen() == shown

      // Or the next Enter would press it.
      expect tab.count(css(".tools :focus")) == 0
    }
  }

  wait(20ms)
  press(tab, pointer, middle_of(tab.bounding_box("Undo")))
  expect figures(tab)[1] == "3"
}

test "a press that began too early does nothing when it ends, however late that is" {
  set_time_limit(3m)
  (pointer, tool) = each(
    (Pointer.mouse, "Next farm"),
    (Pointer.mouse, "Rewind"),
    (Pointer.finger, "Next farm"),
    (Pointer.finger, "Rewind"),
  )

  tab = about_to_be_caught("season-12", pointer)
  wait_for_verdict(tab)
  wait(400ms)
  press(tab, pointer, middle_of(tab.bounding_box(tool)), held_for: each(150ms, 1s))
  expect card(tab) == caught
}

test "a press on Restart that's held while the squall arrives buys nothing else" {
  set_time_limit(3m)
  pointer = each(Pointer.mouse, :finger)
  tab = about_to_be_caught("season-12", pointer)
  press(tab, pointer, middle_of(tab.bounding_box("Restart")), held_for: 2500ms)
  expect card(tab) == caught
}

test "after a win, Next farm works at once" {
  tab = open("/?farm=season-12")
  crank(tab, ["D right"])
  tab.click("Crank A left")
  wait_for_verdict(tab)
  wait(200ms)
  press(tab, :mouse, middle_of(tab.bounding_box("Next farm")))
  expect card(tab) == "Farm 2 of 7, 4 of 10, 0, 5 spares, 3 stars"
}
