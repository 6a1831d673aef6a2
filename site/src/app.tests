import test_tabs { css, open_tab, wait }

with test_tabs

test "the page opens on a green island in a blue sea" {
  tab = open_tab("/")
  tab.resize(1280, 720)
  wait(100ms)
  land = tab.color_at(css("canvas"), 820.0, 590.0)
  sea = tab.color_at(css("canvas"), 1270.0, 400.0)
  expect land.g > land.r + 40 and land.g > land.b + 40
  expect sea.b > sea.g > sea.r
}
