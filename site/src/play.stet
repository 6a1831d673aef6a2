// The game that's being played, and what the player is doing to it.
import browser
import json
import router
import storage
import ./rules/destination { Address, Destination }
import ./rules/diary { first_free }
import ./rules/farm { Crank }
import ./rules/kept { Entry, Kept, open_at }
import ./rules/logbook { Logbook }
import ./rules/outing { Outing }
import ./rules/place { Place }
import ./rules/replay { Replay }
import ./rules/season { Season, Step, season_count }
import ./rules/visit { Visit }
import ./rules/wild { Seed }
import ./shelf

live saved = storage.slot("logbook", Logbook())
pub live logbook = @saved.value

// The address names the farm, so it can be shared and Back works. An address that names none gets
// the one that the player had got to when the page opened, unless a reload has a game to bring
// back.
var home = @logbook.resume_at()
live address = Address(router.query("farm") else "")
live addressed = @address.destination else Destination.farm(@home)

var outing = recall(how_opened())
pub live season: Season? = if @outing is :season(open) { open } else { none }

live visit = @outing.visit()
live opened = @outing.destination()
pub live place = @visit.place
pub live game = @visit.game
pub live hint = @visit.hint

// Until they move, the player is told if this isn't the farm that their address asked for.
pub live shows_notice = @address.is_stray() and @game.cranks.is_empty()

// The game takes a move at once, and this shows it happening.
pub var replay: Replay? = none

pub live turbines = @replay?.turbines() else @game.farm.turbines

// A game isn't shown as over until its last cascade is.
pub live status = if @replay is none { @game.status() } else { :playing }
pub live can_move = @replay is none and @status == :playing

// Rewind is offered only once the player has been told that the farm is lost.
pub live offers_rewind =
  (@status == :caught or @hint == :too_late) and @season?.is_finished() != true

// The crank that the player is pointing at.
pub var aim: Crank? = none

// The crank whose effects are being shown before it's made.
pub live previewed = if @can_move { @aim } else { none }

// The button that asks to be pressed. A newcomer gets one without asking.
pub live beckoning: Crank? = if @hint is some(:next(crank, _)) {
  crank
} else if @place == :stop(0) and @game.cranks.is_empty() {
  @game.puzzle.solution[0]
} else {
  none
}

pub fn aim_at(crank: Crank) { @aim = crank }

pub fn look_away(crank: Crank) {
  if @aim == crank { @aim = none }
}

// A press only ever makes the move that's being previewed. Any other press previews its own move,
// which is how the tip of a finger or a pen gets to see one.
pub fn press(crank: Crank, is_by_tip: Bool) {
  if @previewed != crank {
    @aim = crank
    return
  }

  before = @game.farm
  if not take_step(:crank(crank)) { return }
  @replay = Replay(before, crank)
  if is_by_tip { @aim = none }
  if @place is :stop(_) and @game.stars() is not none { save_score(@visit) }
}

fn save_score(won: Visit) { @saved.change(it => it.record(won)) }

pub fn undo() {
  if take_step(:undo) { @replay = none }
}

pub fn restart() {
  if take_step(:restart) { @replay = none }
}

pub fn ask_for_hint() {
  if not @can_move { return }

  // A season refuses the step if this hint has been paid for already, and then it shows for free.
  _ = take_step(:hint)
  show_hint()
}

pub fn rewind() {
  if @offers_rewind and take_step(:rewind) { show_hint() }
}

// The hint takes the place of any preview.
fn show_hint() {
  @outing.show_paid_hint()
  @aim = none
}

// Goes on to a season's next farm, or finishes the season.
pub fn go_on() {
  if take_step(:go_on) { @aim = none }
}

// Every step is taken here, on a farm or in a season. Returns false if it isn't taken.
fn take_step(step: Step) -> Bool {
  // The page's claims say when a step may be taken, so this takes just the one that it's given.
  claim before Outing.apply(_, applied) { applied == step }
  claim Outing.apply.calls.size <= 1
  claim result == Outing.apply returned true

  // A season's step is stored at once, and never over another tab's.
  claim after Outing.apply(stepped, _) returned true { stepped is :farm(_) or shelf.store called }
  claim result or shelf.store never called
  claim before shelf.store(stored) {
    last catch_up returned false
      and @season is some(shown)
      and stored.number == shown.number
      and stored.steps == shown.steps + [step]
  }

  // A tab that has fallen behind only catches up, since the press was meant for another position.
  if catch_up() { return false }
  var next = @outing
  if not next.apply(step) { return false }
  if next is :season(stepped) { shelf.store(stepped) }
  @outing = next
  true
}

// Takes up the open season as it's kept, and returns whether that was news.
fn catch_up() -> Bool {
  shown = @season else return false

  // Comparing the steps first saves playing them all back at each press.
  if shelf.diary_of(shown.number)?.steps == shown.steps { return false }
  latest = shelf.fetch(shown.number)
  if latest.steps == shown.steps { return false }
  begin(:season(latest))
  true
}

live other_tabs = storage.watch(shelf.key_prefix, on.outside_change: _ = catch_up())

pub fn advance(seconds: F64) {
  if edit @replay is some(replay) { replay.advance(seconds) }
  if @replay?.is_over() == true { @replay = none }
}

// Going to the farm that's open starts it afresh if its game is over, even during its last cascade.
// Going to the season that's open does nothing.
pub fn go_to(destination: Destination) {
  if destination == @opened {
    if @season is not none { return }
    if @game.status() != :playing { begin(:farm(Visit(@place))) }
  }

  router.push("?farm={destination.code()}")
}

pub fn new_seed() -> Seed { Random.below(wild.seed_count) }

// It does nothing once every season has been played.
pub fn go_to_new_season() {
  var taken = shelf.played()
  if @season is some(open) { taken.add(open.number) }
  if first_free(Random.below(season_count), taken) is some(number) { go_to(:season(number)) }
}

pub fn go_to_next_farm() { go_to(:farm(@place.next(new_seed()))) }

task follow_address {
  loop {
    followed = @address
    await until @address != followed
    if @addressed == @opened { continue }
    match @addressed {
      :farm(named) => begin(:farm(Visit(named)))
      :season(number) => begin(:season(shelf.fetch(number)))
    }
  }
}

fn begin(next: Outing) {
  @outing = next
  @aim = none
  @replay = none
}

const game_key = "game"

// An arrival is by a link or a new address, which may have been on another site. A browser that
// doesn't say is taken to have reloaded the page, since that loses no game.
fn how_opened() -> Entry {
  if not window.supports("navigation") { return :reload }
  if window.navigation.activation?.navigation_type == :push { :arrival } else { :reload }
}

fn recall(entry: Entry) -> Outing {
  if @address.destination is some(:season(number)) { return :season(shelf.fetch(number)) }
  kept = json.try_decode<Kept>(Storage.get(:tab, game_key) else "")
  :farm(open_at(@address, @home, kept, entry))
}

task keep_game {
  restart on @outing, @address

  keep_or_drop(@address.code)
}

// A season drops the tab's game, and its own farm mustn't come back as a wild one.
fn keep_or_drop(shown_at: Str) {
  if @season is none { keep(shown_at, @visit) } else { drop_game() }
}

fn drop_game() {
  claim before Storage.set(area, key, written) {
    area == :tab and key == game_key and written is none
  }

  _ = Storage.set(:tab, game_key, none)
}

// A browser may freeze a page that's left, and bring it back for Back with its game still in it. If
// another page has used the tab since, this one opens as if the player had just come to it.
task catch_up_on_return {
  loop {
    await Window.wait_for(["pagehide"])
    left = Storage.get(:tab, game_key)
    await Window.wait_for(["pageshow"])
    _ = catch_up()
    if Storage.get(:tab, game_key) == left { continue }
    begin(recall(:arrival))
    keep_or_drop(@address.code)
  }
}

// If the game can't be stored, the one that was has to go, or a reload would go back to it.
fn keep(shown_at: Str, shown: Visit) {
  claim before Storage.set(area, key, written) {
    area == :tab
      and key == game_key
      and if written is some(text) { json.spells(text, Kept.of(shown, shown_at)) }
  }

  claim after Storage.set(_, _, written) returned false {
    written is none or Storage.set(value: none) called
  }

  latest = json.encode(Kept.of(shown, shown_at))
  if not Storage.set(:tab, game_key, latest) { _ = Storage.set(:tab, game_key, none) }
}
