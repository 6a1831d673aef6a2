// Whatever the cards say, all of it can be read without scrolling, in windows of every shape.
// Most of these use a touch screen, which has the larger type and the longer previews.
import test_tabs { BoundingBox, BrowserTab, css, wait }
import ./player { crank, has_notice, open, phone, report, shelve, visit, windows }
import ./rules/farm { Crank }
import ./rules/seasons_played { scoring }

with test_tabs

fn is_inside(inner: BoundingBox, outer: BoundingBox) -> Bool {
  outer.x <= inner.x
    and outer.y <= inner.y
    and inner.x + inner.width <= outer.x + outer.width
    and inner.y + inner.height <= outer.y + outer.height
}

// Turns the wheel over the report, which would scroll its box or else the whole card.
fn can_scroll_report(tab: BrowserTab) -> Bool {
  before = tab.bounding_boxes(css(".report > *"))
  tab.scroll_by(css(".report"), 0.0, 200.0)
  if tab.bounding_boxes(css(".report > *")) == before { return false }
  tab.scroll_by(css(".report"), 0.0, -200.0)
  true
}

// A box, and what has to fit in it without overlapping.
const contents = [
  ("main", ".glass, .countdown"),
  ("main > header", "h1, nav button"),
  (".panel", "hgroup, dl > div, .report, .tools > *"),
  (".tools", ".tools > *"),
]

fn faults(tab: BrowserTab) -> List<Text> {
  var found = List<Text>()
  for (container, selector) in contents {
    (box, parts) = (tab.bounding_box(css(container)), tab.bounding_boxes(css(selector)))
    if not parts.all(part => is_inside(part, box)) { found.push("{container} overflows") }
    if parts.any(part => parts.count(other => other.overlaps(part)) > 1) {
      found.push("{container} overlaps")
    }
  }

  box = tab.bounding_box(css(".report"))
  if not tab.bounding_boxes(css(".report > *")).all(words => is_inside(words, box)) {
    found.push(".report overflows")
  }

  if can_scroll_report(tab) { found.push("the report can be scrolled") }
  if tab.overflows_horizontally(css("hgroup, .report, .tools > *")) { found.push("words spill") }

  cards = tab.bounding_boxes(css(".glass, .countdown"))
  if tab.bounding_boxes(css(".pair")).any(pair => cards.any(card => card.overlaps(pair))) {
    found.push("a turbine is covered")
  }

  found
}

fn faults_in_any_window(tab: BrowserTab) -> List<Text> {
  var found = List<Text>()
  for (width, height) in windows {
    tab.resize(width, height)
    wait(250ms)
    for fault in faults(tab) { found.push("{width}x{height}: {fault}") }
  }

  found
}

test "the longest lessons fit every window" {
  set_time_limit(2m)
  tab = open(each("/?farm=3", "/?farm=6"), pointer: :finger, size: phone)
  expect faults_in_any_window(tab) == []
}

test "the notice of a bad address fits every window, on the farms with the longest lesson and title" {
  set_time_limit(2m)
  (farms_won, title) = each((5, "There and Back"), (11, "Eye of the Storm"))
  tab = open("/", pointer: :finger, size: phone)
  scores = List.filled_by(farms_won, i => "\"{i + 1}\":3").join(",")
  tab.store(:local, "logbook", "\{\"best\":\{{scores}}}")
  tab.visit("/?farm=13")
  expect tab.is_visible(title) and has_notice(tab)
  expect faults_in_any_window(tab) == []
}

test "a long preview, and then a win, fit every window under the longest title" {
  set_time_limit(3m)
  tab = open("/?farm=12", pointer: :finger, size: phone)
  crank(tab, ["E left", "B left", "A right", "C right"], pointer: :finger)
  tab.tap("Crank B left")
  expect report(tab).ends_with("Wakes cancel at J, Q, R and S. Tap again to crank it.")
  expect faults_in_any_window(tab) == []
  tab.tap("Crank B left")
  wait(2s)
  expect tab.is_visible("Next farm")
  expect faults_in_any_window(tab) == []
}

test "a hint that it's too late, and then a loss, fit every window with Rewind and as large an island" {
  set_time_limit(3m)
  tab = open("/?farm=1", pointer: :finger, size: phone)
  crank(tab, ["F right", "F right"], pointer: :finger)
  fields = fields_in_every_window(tab)
  tab.tap("Hint")
  expect report(tab).ends_with("Rewind to where it still can be.") and tab.is_visible("Rewind")
  expect faults_in_any_window(tab) == []
  expect fields_in_every_window(tab) == fields
  crank(tab, ["F right"], pointer: :finger)
  expect tab.is_visible("Caught by the squall") and tab.is_visible("Rewind")
  expect faults_in_any_window(tab) == []
  expect fields_in_every_window(tab) == fields
}

test "the longest verdicts fit every window without a touch screen too" {
  set_time_limit(3m)
  (code, orders, ending) = each(
    ("6", "A left, A right", "it can't be done in fewer."),
    ("breeze-84", "A left, A left, A left, A left", "Rewind, or start again."),
    ("season-12", "A left, A left, A left, A left", "or go on with no stars."),
  )

  tab = open("/?farm={code}", size: phone)
  crank(tab, orders.split_text(", ").list())
  expect faults_in_any_window(tab) == [] and report(tab).ends_with(ending)
}

fn fields_in_every_window(tab: BrowserTab) -> List<BoundingBox> {
  var fields = List<BoundingBox>()
  for (width, height) in windows {
    tab.resize(width, height)
    fields.push(tab.bounding_box(css(".field")))
  }

  fields
}

test "all that a season's card says fits every window, and leaves the island as much room" {
  set_time_limit(5m)
  tab = open("/?farm=tempest-88", pointer: :finger, size: phone)
  fields = fields_in_every_window(tab)
  (hints, moves, button, ending) = each(
    (0, 0, "", "each cost a spare."),
    (0, 3, "Hint", "Rewind to where it still can be."),
    (3, 3, "Hint", "Rewind costs 2 spares."),
    (4, 3, "Hint", "no spares are left."),
    (0, 6, "", "Use a spare, or go on with no stars."),
    (0, 6, "Finish season", "7"),
  )

  var season = scoring(88888, [3, 3, 3, 3, 3, 3], hints: hints)
  for _ in 0..moves {
    expect season.apply(:crank(Crank { turbine: 17, side: :left }))
  }

  shelve(tab, season)
  tab.resize(360, 640)
  visit(tab, "/?farm=season-88888")
  if not button.is_empty() { tab.tap(button) }
  expect report(tab).ends_with(ending)
  expect faults_in_any_window(tab) == []
  expect fields_in_every_window(tab) == fields
}

test "the seasons are in sight as Farms opens in any window, even on the tour's last farm" {
  set_time_limit(3m)
  tab = open("/?farm=12", pointer: :finger, size: phone)
  shelve(tab, scoring(88888, [3, 3, 3, 3, 3, 3, 3]))
  shelve(tab, scoring(99999, [3]))
  for (width, height) in windows {
    tab.resize(width, height)
    tab.press("f")
    box = tab.bounding_box(css("dialog"))
    parts = tab.bounding_boxes(css(".seasons button, .best"))
    expect parts.size == 3 and parts.all(part => is_inside(part, box))
    expect tab.is_focused(css(".tile[aria-current=true]"))
    tab.press("escape")
  }
}

test "on a phone, no card covers a turbine, and a verdict doesn't move the farm" {
  set_time_limit(2m)
  (width, height) = each((360, 640), (844, 390))
  tab = open("/")
  tab.resize(width, height)
  wait(500ms)
  pairs = tab.bounding_boxes(css(".pair"))
  cards = tab.bounding_boxes(css(".glass, .countdown"))
  expect pairs.all(pair => not cards.any(card => card.overlaps(pair)))
  expect not tab.overflows_horizontally(css("html"))
  crank(tab, ["A right"])
  expect tab.bounding_boxes(css(".pair")) == pairs
}

test "the lesson shows once, on a phone too" {
  (width, height) = each((1280, 720), (375, 667))
  tab = open("/?farm=4")
  tab.resize(width, height)
  expect tab.screen().split_text("Order matters.").list().size == 2
}

// Each has its breakpoints in a style sheet of its own.
test "the masthead and the card close up in the same windows" {
  tab = open("/")
  for (width, height, is_roomy) in [(833, 609, true), (832, 609, false), (833, 608, false)] {
    tab.resize(width, height)
    expect tab.is_visible(css("nav span", text: "Farms")) == is_roomy
    expect tab.is_visible(css(".lesson")) == is_roomy
  }
}

test "on a small phone that's on its side, the tools fit their card and leave the preview clear" {
  tab = open("/?farm=10")
  tab.resize(568, 300)
  wait(500ms)
  tab.hover("Crank A left")
  expect not tab.overflows_horizontally(css(".panel"))
  expect not tab.bounding_box(css(".tools")).overlaps(tab.bounding_box(css(".report")))
}

test "a caught player's advice can be read on a phone without scrolling" {
  set_time_limit(2m)
  (code, advice) = each(
    ("breeze-84", "Rewind, or start again."),
    ("season-12", "Use a spare, or go on with no stars."),
  )

  tab = open("/?farm={code}", pointer: :finger)
  tab.resize(360, 640)
  crank(tab, ["A left", "A left", "A left", "A left"])
  for (width, height) in [(360, 640), (320, 568), (390, 800)] {
    tab.resize(width, height)
    expect not can_scroll_report(tab)
    expect tab.texts(css(".verdict p")) == ["8 turbines weren't facing it. {advice}"]
  }
}
