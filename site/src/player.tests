// What the page's tests do and read.
import json
import test_tabs { BrowserTab, css, open_blank_tab, wait }
import ./picture/camera { Camera, Frame, Point }
import ./rules/diary { Diary }
import ./rules/farm { Farm }
import ./rules/game { Game }
import ./rules/season { Season }
import ./rules/solver

// The sizes that layout and aim are tried at. They're in a file, since a script uses them too.
const listed_windows: Str = embed "windows.json"
pub const windows = read_windows(listed_windows)

fn read_windows(text: Str) -> List<(Int, Int)> {
  groups = json.try_decode<Map<Text, List<(Int, Int)>>>(text) else panic("the list is damaged")
  groups.values().flat_map(sizes => sizes)
}

expect windows.size > 20

const laptop = (1280, 720)
pub const phone = (360, 640)

pub type Pointer = mouse | finger

// Every frame has to be painted, so the tests run at a low rate.
pub fn blank_tab_for(pointer: Pointer, size: (Int, Int) = laptop) -> BrowserTab {
  tab = open_blank_tab()
  if pointer == :finger { tab.add_touch_screen() }
  tab.resize(size.0, size.1)
  tab.set_frame_rate(4)
  tab
}

pub fn open(address: Str, pointer: Pointer = :mouse, size: (Int, Int) = laptop) -> BrowserTab {
  tab = blank_tab_for(pointer, size: size)
  visit(tab, address)
  tab
}

pub fn visit(tab: BrowserTab, address: Str) {
  tab.visit(address)
  wait(500ms)
}

pub fn reload(tab: BrowserTab) {
  tab.reload()
  wait(500ms)
}

// Stores a season as another tab would.
pub fn shelve(tab: BrowserTab, season: Season, turn: Int = 1) {
  tab.store(:local, "season/{season.number}", json.encode(Diary.of(season, turn)))
}

// Each order is a button's label without its first word, such as "A left". A finger taps once to
// preview, and again to crank.
pub fn crank(tab: BrowserTab, orders: [Str], pointer: Pointer = :mouse) {
  for order in orders {
    match pointer {
      :mouse => tab.click("Crank {order}")
      :finger => for _ in 0..2 { tab.tap("Crank {order}") }
    }

    wait(2s)
  }
}

pub fn press(tab: BrowserTab, pointer: Pointer, point: Point, held_for: Duration = 0s) {
  if pointer == :finger {
    tab.finger_down(css("main"), point.x, point.y)
    wait(held_for)
    tab.finger_up()
  } else {
    tab.point_at(css("main"), point.x, point.y)
    tab.pointer_down()
    wait(held_for)
    tab.pointer_up()
  }
}

pub fn lens_on(tab: BrowserTab, farm: Farm) -> Camera {
  box = tab.bounding_box(css(".field"))
  Camera(farm.pads(), Frame { left: box.x, top: box.y, width: box.width, height: box.height })
}

// The tile is named as in "1. First Gust".
pub fn choose(tab: BrowserTab, tile: Str) {
  tab.click("Farms")
  tab.click(css(".tile strong", text: tile))
}

pub fn heading(tab: BrowserTab) -> List<Text> { tab.texts(css(".panel hgroup > *")) }

// How many turbines face the storm, the moves made, and par.
pub fn figures(tab: BrowserTab) -> List<Text> { tab.texts(css("dd")) }

// A season's spares, and its stars so far.
pub fn standing(tab: BrowserTab) -> Text { tab.texts(css(".standing span")).join(", ") }

// The farm, how many turbines face the storm, and the moves. In a season the farm goes by its
// number, and the spares and the stars follow.
pub fn card(tab: BrowserTab) -> Text {
  (position, in_season) = (figures(tab)[..2].join(", "), standing(tab))
  if in_season.is_empty() { return "{heading(tab)[1]}, {position}" }
  "{heading(tab)[0]}, {position}, {in_season}"
}

pub fn facings(tab: BrowserTab) -> List<Text> {
  List.filled_by(tab.count(css(".pair")), i => tab.name_of(css(".pair:nth-child({i + 1})")))
}

pub fn report(tab: BrowserTab) -> Text { tab.texts(css(".report")).join("") }

pub fn countdown(tab: BrowserTab) -> Text { tab.texts(css(".countdown")).join("") }

pub fn is_warning(tab: BrowserTab) -> Bool { tab.has_text(css("body"), "couldn't be saved") }

pub const notice = "That address names no farm, so here is the tour."

pub fn has_notice(tab: BrowserTab) -> Bool { tab.is_visible(notice) }

// The wandering players' models go by this, and not by the hints or Rewind that they check.
pub fn is_lost(game: Game) -> Bool { solver.shortest_plan(game.farm, game.moves_left()) is none }
