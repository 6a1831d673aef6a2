// A player wanders between two small farms at random, often without waiting for a cascade to end.
// After each step, the page has to show what a plain model says that it should.
import random { Rng }
import test_tabs { BrowserTab, css, wait }
import ./player { choose, facings, figures, is_lost, open }
import ./rules/compass { Side }
import ./rules/farm { Crank }
import ./rules/game { Game }
import ./rules/place { Place }
import ./words

with test_tabs

type Step = undo | restart | rewind | choose_same | choose_other | reload

data Model { place: Place, game: Game }

fn opened(place: Place) -> Model { Model { place, game: Game(place.puzzle()) } }

// Half of the time the player follows the solution, so games are won as well as lost.
fn make_moves(tab: BrowserTab, edit game: Game, edit rng: Rng) {
  is_solving = rng.below(2) == 0
  for _ in 0..=rng.below(4) {
    stray = Crank { turbine: rng.below(7), side: Side.all[rng.below(2)] }
    crank = if is_solving { game.puzzle.solution.get(game.cranks.size) else stray } else { stray }
    if not game.crank(crank) { return }
    wait(2s)
    tab.click(words.order(crank))
  }
}

fn take_step(tab: BrowserTab, edit model: Model, step: Step) {
  other = if model.place == :stop(0) { Place.stop(1) } else { Place.stop(0) }
  match step {
    :undo => {
      tab.press("u")
      model.game.undo()
    }
    :restart => {
      tab.press("r")
      model = opened(model.place)
    }
    :rewind => {
      wait(2s)
      for key in ["h", "w"] { tab.press(key) }
      while is_lost(model.game) { model.game.undo() }
    }
    :choose_same => {
      choose(tab, "{model.place.code()}. {words.title(model.place)}")
      if model.game.status() != :playing { model = opened(model.place) }
    }
    :choose_other => {
      choose(tab, "{other.code()}. {words.title(other)}")
      model = opened(other)
    }
    :reload => {
      tab.reload()
      if model.game.status() == :aligned { model = opened(model.place) }
    }
  }
}

test "whatever the player does, the page shows the game that they should have" {
  set_time_limit(3m)
  var rng = random.new(each(0..4)), model = opened(:stop(0))
  tab = open("/?farm=1")
  for step in rng.sample(Step.all[..] + Step.all, 2 * Step.all.size) {
    make_moves(tab, edit model.game, edit rng)
    if rng.below(2) == 0 { wait(2s) }
    take_step(tab, edit model, step)
    if rng.below(3) == 0 { take_step(tab, edit model, :reload) }
    wait(2s)
    turbines = model.game.farm.turbines
    expect tab.texts(css("h2")) == [words.title(model.place)]
    expect figures(tab)[1] == "{model.game.cranks.size}"
    expect facings(tab) == List.filled_by(turbines.size, i => words.facing(i, turbines[i].facing))
  }
}
