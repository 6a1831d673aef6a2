// The game that's being played, and what the player is doing to it.
import ./address
import ./other_tabs
import ./rules/farm { Crank }
import ./rules/outing { Outing }
import ./rules/replay { Replay }
import ./rules/season { Season, Step }
import ./scores
import ./shelf
import ./tab_game

pub var outing = tab_game.recall(address.how_opened())

pub live destination = @outing.destination()
pub live season: Season? = if @outing is :season(open) { open } else { none }
pub live visit = @outing.visit()
pub live place = @visit.place
pub live game = @visit.game
pub live hint = @visit.hint

// The game takes a move at once, and this shows it happening.
pub var replay: Replay? = none

pub live turbines = @replay?.turbines() else @game.farm.turbines

// A game isn't shown as over until its last cascade is.
pub live status = if @replay is none { @game.status() } else { :playing }
pub live can_move = @replay is none and @status == :playing

// Rewind is offered only once the player has been told that the farm is lost.
pub live offers_rewind =
  (@status == :caught or @hint == :too_late) and @season?.is_finished() != true

// The crank that the player is pointing at.
pub var aim: Crank? = none

// The crank whose effects are being shown before it's made.
pub live previewed = if @can_move { @aim } else { none }

// The button that asks to be pressed. A newcomer gets one without asking.
pub live beckoning: Crank? = if @hint is some(:next(crank, _)) {
  crank
} else if @place == :stop(0) and @game.cranks.is_empty() {
  @game.puzzle.solution[0]
} else {
  none
}

// Opens another game or season, and leaves nothing of the last one on show.
pub fn begin(next: Outing) {
  @outing = next
  @aim = none
  @replay = none
}

pub fn advance(seconds: F64) {
  if edit @replay is some(replay) { replay.advance(seconds) }
  if @replay?.is_over() == true { @replay = none }
}

pub fn aim_at(crank: Crank) { @aim = crank }

pub fn look_away(crank: Crank) {
  if @aim == crank { @aim = none }
}

// A press only ever makes the move that's being previewed. Any other press previews its own move,
// which is how the tip of a finger or a pen gets to see one.
pub fn press(crank: Crank, is_by_tip: Bool) {
  if @previewed != crank {
    @aim = crank
    return
  }

  before = @game.farm
  if not take_step(:crank(crank)) { return }
  @replay = Replay(before, crank)
  if is_by_tip { @aim = none }
  if @place is :stop(_) and @game.stars() is not none { scores.save(@visit) }
}

pub fn undo() {
  if take_step(:undo) { @replay = none }
}

pub fn restart() {
  if take_step(:restart) { @replay = none }
}

pub fn ask_for_hint() {
  if not @can_move { return }

  // A season refuses the step if this hint has been paid for already, and then it shows for free.
  _ = take_step(:hint)
  show_hint()
}

pub fn rewind() {
  if @offers_rewind and take_step(:rewind) { show_hint() }
}

// The hint takes the place of any preview.
fn show_hint() {
  @outing.show_paid_hint()
  @aim = none
}

// Goes on to a season's next farm, or finishes the season.
pub fn go_on() {
  if take_step(:go_on) { @aim = none }
}

// Every step is taken here, on a farm or in a season. Returns false if it isn't taken.
fn take_step(step: Step) -> Bool {
  // The page's claims say when a step may be taken, so this takes just the one that it's given.
  claim before Outing.apply(_, applied) { applied == step }
  claim Outing.apply.calls.size <= 1
  claim result == Outing.apply returned true

  // A season's step is stored at once, and never over another tab's.
  claim after Outing.apply(stepped, _) returned true { stepped is :farm(_) or shelf.store called }
  claim result or shelf.store never called
  claim before shelf.store(stored) {
    last other_tabs.catch_up returned false
      and @season is some(shown)
      and stored.number == shown.number
      and stored.steps == shown.steps + [step]
  }

  // A tab that has fallen behind only catches up, since the press was meant for another position.
  if other_tabs.catch_up() { return false }
  var next = @outing
  if not next.apply(step) { return false }
  if next is :season(stepped) { shelf.store(stepped) }
  @outing = next
  true
}
