// The game that's being played, and what the player is doing to it.
import json
import router
import storage
import ./rules/farm { Crank }
import ./rules/kept { Kept, resume }
import ./rules/logbook { Logbook }
import ./rules/place { Place, is_stray }
import ./rules/replay { Replay }
import ./rules/visit { Visit }
import ./rules/wild { Seed }

live saved = storage.slot("logbook", Logbook())
pub live logbook = @saved.value

// The address names the farm, so it can be shared and Back works. An address that names none gets
// the one that the player had got to when the page opened.
var home = @logbook.resume_at()
live asked_for = router.query("farm") else ""
live addressed = Place.from_code(@asked_for) else @home

var visit = recall()
pub live place = @visit.place
pub live game = @visit.game
pub live hint = @visit.hint

// Until they move, the player is told if this isn't the farm that their address asked for.
pub live shows_notice = is_stray(@asked_for) and @game.cranks.is_empty()

// The game takes a move at once, and this shows it happening.
pub var replay: Replay? = none

pub live turbines = @replay?.turbines() else @game.farm.turbines

// A game isn't shown as over until its last cascade is.
pub live status = if @replay is none { @game.status() } else { :playing }
pub live can_move = @replay is none and @status == :playing

// The crank that the player is pointing at.
pub var aim: Crank? = none

// The crank whose effects are being shown before it's made.
pub live previewed = if @can_move { @aim } else { none }

// The button that asks to be pressed. A newcomer gets one without asking.
pub live beckoning: Crank? = if @hint is some(:next(crank, _)) {
  crank
} else if @place == :stop(0) and @game.cranks.is_empty() {
  @game.puzzle.solution[0]
} else {
  none
}

pub fn aim_at(crank: Crank) { @aim = crank }

pub fn look_away(crank: Crank) {
  if @aim == crank { @aim = none }
}

// A press only ever makes the move that's being previewed. Any other press previews its own move,
// which is how the tip of a finger or a pen gets to see one.
pub fn press(crank: Crank, is_by_tip: Bool) {
  if @previewed != crank {
    @aim = crank
    return
  }

  before = @game.farm
  if not make(crank) { return }
  @replay = Replay(before, crank)
  if is_by_tip { @aim = none }
  if @place is :stop(_) and @game.stars() is not none { save_score(@visit) }
}

// The page's claims let these two off, so each should do no more than this.
fn make(crank: Crank) -> Bool {
  claim before Visit.crank(_, made) { made == crank }
  claim Visit.crank.calls.size == 1

  @visit.crank(crank)
}

fn save_score(won: Visit) { @saved.change(it => it.record(won)) }

pub fn ask_for_hint() {
  if not @can_move { return }
  @visit.ask_for_hint()
  @aim = none
}

pub fn undo() {
  @visit.undo()
  @replay = none
}

pub fn restart() {
  @visit.restart()
  @replay = none
}

pub fn advance(seconds: F64) {
  if edit @replay is some(replay) { replay.advance(seconds) }
  if @replay?.is_over() == true { @replay = none }
}

// Going to the farm that's open starts it afresh if its game is over, even during its last cascade.
pub fn go_to(destination: Place) {
  if destination == @place and @game.status() != :playing { begin(Visit(destination)) }
  router.push("?farm={destination.code()}")
}

pub fn new_seed() -> Seed { Random.below(wild.seed_count) }

pub fn go_on() { go_to(@place.next(new_seed())) }

task follow_address {
  restart on @addressed

  if @addressed != @place { begin(Visit(@addressed)) }
}

fn begin(next: Visit) {
  @visit = next
  @aim = none
  @replay = none
}

const game_key = "game"

fn recall() -> Visit {
  resume(@addressed, @asked_for, json.try_decode<Kept>(Storage.get(:tab, game_key) else ""))
}

task keep_game {
  restart on @visit, @asked_for

  keep(@asked_for, @visit)
}

// A browser may freeze a page that's left, and bring it back for Back with its game still in it. If
// another page has used the tab since, this one opens as it would after a reload.
task catch_up_on_return {
  loop {
    await Window.wait_for(["pagehide"])
    left = Storage.get(:tab, game_key)
    await Window.wait_for(["pageshow"])
    if Storage.get(:tab, game_key) == left { continue }
    begin(recall())
    keep(@asked_for, @visit)
  }
}

// If the game can't be stored, the one that was has to go, or a reload would go back to it.
fn keep(shown_at: Str, shown: Visit) {
  claim before Storage.set(area, key, written) {
    area == :tab
      and key == game_key
      and if written is some(text) { json.spells(text, Kept.of(shown, shown_at)) }
  }

  claim after Storage.set(_, _, written) returned false {
    written is none or Storage.set(value: none) called
  }

  latest = json.encode(Kept.of(shown, shown_at))
  if not Storage.set(:tab, game_key, latest) { _ = Storage.set(:tab, game_key, none) }
}
