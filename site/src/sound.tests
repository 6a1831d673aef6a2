import test_tabs
import ./player { open }

with test_tabs

test "muting outlasts a reload" {
  tab = open("/")
  expect tab.attribute("Mute", "aria-pressed") == "false"
  tab.click("Mute")
  tab.reload()
  expect tab.attribute("Mute", "aria-pressed") == "true"
}
