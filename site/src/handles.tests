import test_tabs { css, wait }
import ./player { facings, figures, open, report }

with test_tabs

const resting = "Point at either side of a turbine to preview its wakes. Click to crank it."

test "pointing at a crank names what it will turn, and just those then turn" {
  tab = open("/")
  before = facings(tab)
  tab.hover("Crank B right")
  expect report(tab) == "Crank B right: B, E and G will turn."
  expect facings(tab) == before and figures(tab)[1] == "0"
  tab.click("Crank B right")
  wait(2s)
  expect facings(tab).filter(it => not before.has(it))
    == ["B is 2 notches right", "E faces the storm", "G faces the storm"]

  // The pointer is still there, so the preview is now of the same crank made again.
  expect report(tab) == "Crank B right: Only B will turn."
}

test "the preview goes when the pointer leaves" {
  tab = open("/")
  tab.hover("Crank G left")
  expect report(tab) == "Crank G left: Only G will turn."
  tab.hover(css("h1"))
  expect report(tab) == resting
}

test "a finger's first tap previews, and its second cranks" {
  tab = open("/", pointer: :finger)
  tab.tap("Crank A right")
  expect report(tab) == "Crank A right: A, B, C, D, E, F and G will turn. Tap again to crank it."
  tab.tap("Crank F left")
  expect report(tab) == "Crank F left: Only F will turn. Tap again to crank it."
  expect figures(tab)[1] == "0"
  tab.tap("Crank F left")
  wait(2s)
  expect figures(tab) == ["1 of 7", "1", "1"]
  expect report(tab) == "Tap either side of a turbine to preview its wakes."
}

test "Enter doesn't make one move while the pointer is previewing another" {
  tab = open("/")
  tab.focus("Crank F left")
  tab.hover("Crank A right")
  tab.press("enter")
  expect report(tab) == "Crank F left: Only F will turn." and figures(tab)[1] == "0"
  tab.press("enter")
  expect figures(tab)[1] == "1"
}

test "a farm can be won with the keyboard alone" {
  tab = open("/?farm=4")
  tab.press("down")
  expect report(tab).starts_with("Crank A left:")
  tab.press("down")
  expect report(tab) == "Crank B left: B, E, H and I will turn."
  tab.press("enter")
  wait(2s)
  tab.press("up")
  tab.press("enter")
  wait(2s)
  expect figures(tab) == ["10 of 10", "2", "2"]
  tab.press("enter")
  expect tab.address() == "/?farm=5"
}

test "Tab stops once among the turbines, even after going to a smaller farm" {
  tab = open("/")
  tab.click("Farms")
  tab.click("Tempest")
  tab.focus("Crank R right")
  tab.back()
  tab.press_in("Mute", "tab")
  expect tab.is_focused("Crank A left") and report(tab).starts_with("Crank A left:")
  tab.press("tab")
  expect tab.is_focused("Hint") and report(tab) == resting
}
