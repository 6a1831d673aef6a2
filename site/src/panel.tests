import test_tabs { css }
import ./player { crank, open, report }

with test_tabs

test "following the hints wins in par" {
  tab = open("/?farm=4")
  expect tab.count(css(".beckoning")) == 0
  tab.click("Hint")
  expect report(tab) == "Hint: Crank B left. It's the first of 2 moves that align the farm."
  expect tab.name_of(css(".beckoning")) == "Crank B left"
  crank(tab, ["B left"])
  expect tab.count(css(".beckoning")) == 0
  tab.click("Hint")
  expect report(tab) == "Hint: Crank A left, and the whole farm will face the storm."
  crank(tab, ["A left"])
  expect tab.name_of(css(".stars")) == "3 of 3 stars"
}

test "a hint says when it's too late, and goes with an Undo" {
  tab = open("/")
  crank(tab, ["F right", "F right"])
  tab.click("Hint")
  expect report(tab)
    == "Hint: From here the farm can't be aligned in time. Rewind to where it still can be."
  tab.click("Undo")
  expect not report(tab).starts_with("Hint")
  tab.click("Hint")
  expect report(tab).ends_with("It's the first of 2 moves that align the farm.")
}

test "a hint finds a plan that takes every move that's left" {
  set_time_limit(2m)
  tab = open("/?farm=12")
  crank(tab, ["M left"])
  tab.click("Hint")
  expect report(tab).ends_with("It's the first of 6 moves that align the farm.")
}

test "the first farm shows its move unasked, and there's no hint during a cascade" {
  tab = open("/")
  expect tab.name_of(css(".beckoning")) == "Crank A right" and tab.is_enabled("Hint")
  tab.click("Crank A left")
  expect tab.count(css(".beckoning")) == 0 and tab.is_disabled("Hint")
}
