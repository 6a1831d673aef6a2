// Which crank a point of the island picks.
import math { tau }
import random { Rng }
import test_tabs { BrowserTab, css, wait }
import ./picture/camera { Camera, Point, spot_of }
import ./picture/motion { yaw_of }
import ./player { Pointer, card, crank, figures, lens_on, open, press, report, windows }
import ./rules/compass { Side }
import ./rules/farm { Crank, Farm, Turbine }
import ./rules/place { Place }
import ./words

with test_tabs

fn start_of(code: Str) -> Farm {
  (Place.from_code(code) else panic("{code} names no farm")).puzzle().start
}

// Where a turbine is painted, in pixels. This doesn't use the measures that the buttons do.
data Figure { foot: Point, unit: F64, letter: Point, letter_radius: F64 }

fn figure_of(turbine: Turbine, lens: Camera) -> Figure {
  (foot, unit) = (lens.project(spot_of(turbine.pad)), lens.scale(F64(turbine.pad.row)))
  letter_radius = max(0.0875 * unit, 7.7)
  Figure { foot, unit, letter: foot + Point { y: 0.2016 * unit + letter_radius }, letter_radius }
}

fn Figure.half_of_letter(self, side: Side) -> Point {
  @letter + Point { x: F64(side.step) * @letter_radius / 2.0 }
}

// The start of the preview that a pointer gets at this point, such as "Crank A left:".
fn pick(tab: BrowserTab, pointer: Pointer, point: Point) -> Text {
  if pointer == :finger {
    press(tab, pointer, point)
  } else {
    tab.point_at(css("main"), point.x, point.y)
  }

  tab.texts(css(".report strong")).join("")
}

// A finger's preview lasts until its button loses the focus.
fn look_away(tab: BrowserTab, pointer: Pointer) {
  if pointer == :finger { tab.focus("Farms") } else { tab.hover(css("h1")) }
}

test "the left half of the letter that a hint names previews its crank, and then makes it" {
  set_time_limit(2m)
  (pointer, width, height) = each((Pointer.mouse, 1280, 720), (Pointer.finger, 390, 664))
  tab = open("/?farm=season-12", pointer: pointer)
  tab.resize(width, height)
  crank(tab, ["D right"])
  tab.click("Hint")
  start = start_of("breeze-84")
  point = figure_of(start.turbines[0], lens_on(tab, start)).half_of_letter(:left)
  expect pick(tab, pointer, point) == "Crank A left:"
  expect report(tab).starts_with("Crank A left: A, D, E, G and I will turn. Wakes cancel at H.")
  press(tab, pointer, point)
  expect card(tab).ends_with("2, 4 spares, 3 stars")
  wait(2s)
  expect card(tab) == "Farm 1 of 7, 10 of 10, 2, 4 spares, 3 stars"
}

test "the side of a dial cranks its own turbine" {
  tab = open("/?farm=12")
  point = Point { x: 636.0, y: 339.0 }
  expect pick(tab, :mouse, point) == "Crank D right:"
  expect report(tab) == "Crank D right: D, J, O, P, R and S will turn."
  press(tab, :mouse, point)
  wait(2s)
  expect figures(tab)[..2] == ["2 of 19", "1"]
}

test "pointing at a turbine's dial or beside its hub picks that turbine, in the densest farm" {
  set_time_limit(2m)
  (tab, start) = (open("/?farm=12"), start_of("12"))
  lens = lens_on(tab, start)
  for turbine, name in ["A", "B", "C", "D", "E", "F", "G", "H", "I", "J"] {
    drawn = figure_of(start.turbines[turbine], lens)
    for (side, across, down) in [("left", -0.15, 0.0), ("right", 0.15, -0.6)] {
      point = drawn.foot + Point { x: across, y: down } * drawn.unit
      expect pick(tab, :mouse, point) == "Crank {name} {side}:"
    }
  }
}

test "each half of each letter previews its own crank, on the densest farms" {
  set_time_limit(3m)
  code = each("12", "tempest-88")
  (tab, start) = (open("/?farm={code}"), start_of(code))
  for (width, height) in [(1280, 720), (360, 640), (844, 390)] {
    tab.resize(width, height)
    lens = lens_on(tab, start)
    for i, turbine in start.turbines {
      look_away(tab, :mouse)
      for side in Side.all {
        expect pick(tab, :mouse, figure_of(turbine, lens).half_of_letter(side))
          == "{words.order(Crank { turbine: i, side })}:"
      }
    }
  }
}

type Part = letter | dial | needle | tower

// A point near the edge of that part, which is where a mistake would show.
fn Figure.point_on(self, part: Part, turbine: Turbine, edit rng: Rng) -> Point {
  angle = if part == :needle { yaw_of(turbine.facing) } else { tau * rng.float() }
  (across, down) = (angle.sin(), -angle.cos())
  point = match part {
    :letter => @letter + Point { x: across, y: down } * (@letter_radius - 0.7)
    :dial => @foot + Point { x: across, y: 0.6 * down } * (0.3 * @unit - 0.7)
    :needle => @foot + Point { x: across, y: 0.6 * down } * (0.336 * @unit)
    :tower => @foot + Point { x: 0.12 * across, y: -0.6 * rng.float() } * @unit
  }

  Point { x: point.x.round(), y: point.y.round() }
}

// Whether this figure has something at the point, or all but, that's painted over such a part.
fn Figure.may_hide(self, part: Part, point: Point) -> Bool {
  (from_letter, from_foot) = (point - @letter, point - @foot)
  from_letter.x.hypot(from_letter.y) < @letter_radius + 1.5
    or (part == :tower and from_foot.x.hypot(from_foot.y / 0.6) < 0.36 * @unit + 2.0)
}

test "in every window, whatever part of a turbine is pointed at picks that side of that turbine" {
  set_time_limit(5m)
  (pointer, code) = each((Pointer.mouse, "12"), (Pointer.finger, "tempest-88"))
  (tab, start) = (open("/?farm={code}", pointer: pointer), start_of(code))
  var rng = random.new(Int(pointer)), wrong = List<Text>()
  for (width, height) in windows {
    tab.resize(width, height)
    lens = lens_on(tab, start)
    drawn = start.turbines.map(turbine => figure_of(turbine, lens))
    for part in Part.all {
      turbine = rng.below(drawn.size)
      point = drawn[turbine].point_on(part, start.turbines[turbine], edit rng)
      across = point.x - drawn[turbine].foot.x
      if across.abs() < 1.0 { continue }
      if drawn.any(other => other != drawn[turbine] and other.may_hide(part, point)) { continue }
      look_away(tab, pointer)
      meant = words.order(Crank { turbine, side: if across < 0.0 { :left } else { :right } })
      picked = pick(tab, pointer, point)
      if picked != "{meant}:" {
        wrong.push("{width}x{height}, {part.name}: {picked} for {meant}")
      }
    }
  }

  expect wrong == [] and figures(tab)[1] == "0"
}

test "a round arrow that lies over another turbine's letter picks its own crank while it shows" {
  set_time_limit(2m)
  pointer = each(Pointer.mouse, :finger)
  (tab, start) = (open("/?farm=12", pointer: pointer), start_of("12"))
  tab.resize(360, 640)
  lens = lens_on(tab, start)
  tower_of_i = figure_of(start.turbines[8], lens).foot + Point { x: 4.0, y: -18.0 }
  edge_of_d = figure_of(start.turbines[3], lens).letter + Point { x: 5.0, y: 3.0 }
  expect pick(tab, pointer, tower_of_i) == "Crank I right:"
  expect pick(tab, pointer, edge_of_d) == "Crank I left:"
  look_away(tab, pointer)

  // Any sooner, and it would be the second half of a double tap.
  wait(750ms)
  expect pick(tab, pointer, edge_of_d) == "Crank D right:"
}
