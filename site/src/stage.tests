// These read the canvas back, pixel by pixel.
import test_tabs { BrowserTab, css, wait }
import ./picture/camera { spot_of, tilt }
import ./picture/motion { yaw_of }
import ./player { crank, lens_on, open, report }
import ./rules/farm { Crank, Farm }
import ./rules/tour
import ./rules/wild

with test_tabs

const paints = [
  ("coral", (0xff, 0x61, 0x50)),
  ("mint", (0x3f, 0xe0, 0xb0)),
  ("slate", (0x28, 0x49, 0x5a)),
  ("ink", (0x16, 0x30, 0x3c)),
  ("paper", (0xfb, 0xf8, 0xef)),
  ("violet", (0xb9, 0xa4, 0xff)),
  ("amber", (0xff, 0xd3, 0x5c)),
]

// With less motion the blades stand still, so they hide the same pixels in every frame.
fn open_still(address: Str) -> BrowserTab {
  tab = open(address)
  tab.set_reduced_motion(true)
  wait(1s)
  tab
}

// The point that's `across` and `down` from a turbine's foot, in the camera's units.
fn point_near(tab: BrowserTab, stop: Int, turbine: Int, across: F64, down: F64) -> Point {
  start = tour.stops[stop].puzzle().start
  lens = lens_on(tab, start)
  foot = spot_of(start.turbines[turbine].pad)
  lens.project(foot) + Point { x: across, y: down } * lens.scale(foot.row)
}

fn color_near(tab: BrowserTab, stop: Int, turbine: Int, across: F64, down: F64) -> (Int, Int, Int) {
  point = point_near(tab, stop, turbine, across, down)
  color = tab.color_at(css("canvas"), point.x, point.y)
  (color.r, color.g, color.b)
}

fn paint_near(tab: BrowserTab, stop: Int, turbine: Int, across: F64, down: F64) -> Str {
  (r, g, b) = color_near(tab, stop, turbine, across, down)
  paint_of(r, g, b)
}

fn paint_of(r: Int, g: Int, b: Int) -> Str {
  for (name, paint) in paints {
    if (r - paint.0).abs() + (g - paint.1).abs() + (b - paint.2).abs() < 60 { return name }
  }

  "other"
}

// The color of the disc behind each turbine's letter.
fn badges(tab: BrowserTab, stop: Int) -> List<Str> {
  List.filled_by(tab.count(css(".pair")), turbine => paint_near(tab, stop, turbine, -0.066, 0.289))
}

test "the page opens on a green island in a blue sea" {
  tab = open("/")
  land = tab.color_at(css("canvas"), 820.0, 590.0)
  sea = tab.color_at(css("canvas"), 1270.0, 400.0)
  expect land.g > land.r + 40 and land.g > land.b + 40
  expect sea.b > sea.g > sea.r
}

test "a dial's needle points the way that its turbine faces" {
  tab = open_still("/")

  // F starts one notch right, and G one notch left.
  expect paint_near(tab, 0, 5, 0.13, -0.08) == "coral"
    and paint_near(tab, 0, 5, -0.13, -0.08) == "slate"
  expect paint_near(tab, 0, 6, 0.13, -0.08) == "slate"
    and paint_near(tab, 0, 6, -0.13, -0.08) == "coral"
  crank(tab, ["F left", "G left"])
  tab.hover(css("h1"))
  wait(250ms)
  expect paint_near(tab, 0, 5, 0.13, -0.08) == "slate"
    and paint_near(tab, 0, 5, -0.07, 0.0) == "mint"
  expect paint_near(tab, 0, 6, -0.13, -0.08) == "slate"
    and paint_near(tab, 0, 6, -0.19, 0.0) == "coral"
}

// Looks at each notch of each dial. One should show the needle, and the rest the dial's bare face,
// apart from the one that's behind the tower.
fn misread_notches(tab: BrowserTab, farm: Farm) -> List<Text> {
  lens = lens_on(tab, farm)
  var found = List<Text>()
  for i, turbine in farm.turbines {
    foot = spot_of(turbine.pad)
    needle = if turbine.facing == 0 { "mint" } else { "coral" }
    for notch in 0..8 {
      if notch == 0 and turbine.facing != 0 { continue }
      direction = Point { x: yaw_of(notch).sin(), y: -yaw_of(notch).cos() * tilt }
      point = lens.project(foot) + direction * 0.19 * lens.scale(foot.row)
      color = tab.color_at(css("canvas"), point.x, point.y)
      seen = paint_of(color.r, color.g, color.b)
      expected = if notch == turbine.facing { needle } else { "slate" }
      if seen != expected { found.push("turbine {i}, notch {notch}: {seen}") }
    }
  }

  found
}

test "no blade or letter hides a dial of Tempest 88 on a phone, whichever way its needle points" {
  set_time_limit(3m)
  crank_of_c = Crank { turbine: 2, side: each(:left, :right) }
  tab = open("/?farm=tempest-88")
  tab.resize(360, 640, pixel_ratio: 2.0)
  var farm = wild.generate(:tempest, 88).start
  for _ in 0..5 {
    tab.hover(css("h1"))
    wait(1s)
    expect misread_notches(tab, farm) == []
    crank(tab, ["C {crank_of_c.side.name}"])
    farm = farm.after(crank_of_c)
  }
}

test "the preview marks the turbines that it names, each in the color of its swing" {
  tab = open_still("/?farm=3")
  expect badges(tab, 2).all(paint => paint == "paper")
    and paint_near(tab, 2, 9, -0.09, -0.24) != "amber"
  tab.hover("Crank A right")
  wait(250ms)

  // A parts C and D, and C parts F and G. D ends leaning right, and strikes H. Then G's bent wake
  // and H's straight one meet at J.
  expect tab.texts(css(".report"))
    == ["Crank A right: A, C, D, F, G and H will turn. Wakes cancel at J."]
  expect badges(tab, 2)
    == ["amber", "paper", "violet", "amber", "paper", "violet", "amber", "amber", "paper", "paper"]
  expect paint_near(tab, 2, 9, -0.09, -0.24) == "amber"
    and paint_near(tab, 2, 9, 0.09, -0.24) == "violet"
}

test "the preview names and marks both places where wakes cancel" {
  tab = open_still("/?farm=4")
  tab.hover("Crank A left")
  wait(250ms)
  expect report(tab).ends_with("will turn. Wakes cancel at E and I.")
  for turbine in 0..10 {
    is_marked = paint_near(tab, 3, turbine, -0.09, -0.24) == "amber"
      and paint_near(tab, 3, turbine, 0.09, -0.24) == "violet"
    expect is_marked == (turbine == 4 or turbine == 8)
  }
}

test "after a move, the preview marks what a crank would do to the farm as it is now" {
  tab = open_still("/?farm=4")
  crank(tab, ["B left"])
  tab.hover("Crank A left")
  wait(250ms)

  // At the start, this crank would have left D, G, H and I alone too.
  expect report(tab) == "Crank A left: A, B, C, D, F, G, H, I and J will turn. Wakes cancel at E."
  expect badges(tab, 3) == [
    "violet", "violet", "amber", "violet", "paper", "amber", "violet", "amber", "violet", "amber",
  ]
}

test "the preview shows a pale needle where the real one will end" {
  tab = open_still("/")
  (bare, _, _) = color_near(tab, 0, 6, -0.19, 0.0)
  tab.hover("Crank G left")
  wait(250ms)
  (pale, _, _) = color_near(tab, 0, 6, -0.19, 0.0)
  expect pale > bare + 40
  crank(tab, ["G left"])
  expect paint_near(tab, 0, 6, -0.19, 0.0) == "coral"
}

test "a wake is painted between a turbine and the one that it strikes" {
  tab = open_still("/")
  (_, calm_green, calm_blue) = color_near(tab, 0, 3, 0.33, 0.38)
  expect calm_green > calm_blue + 40
  tab.hover("Crank A right")
  wait(250ms)

  // D's straight wake is violet on its left, and amber on its right.
  (_, green, blue) = color_near(tab, 0, 3, -0.3, 0.38)
  expect blue > green
  (red, _, less_blue) = color_near(tab, 0, 3, 0.33, 0.38)
  expect red > less_blue + 70
}

test "a turbine that won't swing throws no wake in the preview" {
  tab = open_still("/")
  tab.hover("Crank G left")
  wait(250ms)
  (red, green, blue) = color_near(tab, 0, 3, 0.33, 0.38)
  expect green > red + 40 and green > blue + 40
}

test "a turbine's tail points away from the side that it faces" {
  tab = open_still("/")
  expect paint_near(tab, 0, 5, -0.17, -0.555) == "coral"
  expect paint_near(tab, 0, 6, 0.17, -0.555) == "coral"
}

test "wakes are seen to cancel only once they've met" {
  tab = open_still("/?farm=3")
  tab.click("Crank A right")
  wait(500ms)
  expect paint_near(tab, 2, 9, 0.09, -0.24) != "violet"
  wait(750ms)
  expect paint_near(tab, 2, 9, 0.09, -0.24) == "violet"
}

test "the squall's cloud spreads over the sky as moves are spent" {
  tab = open_still("/")
  expect tab.color_at(css("canvas"), 400.0, 95.0).r > 170
  crank(tab, ["F right", "F right"])
  expect tab.color_at(css("canvas"), 400.0, 95.0).r < 110
}
