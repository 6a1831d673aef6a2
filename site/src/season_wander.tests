// A player goes through a season at random, in two tabs, reloading and going away and Back. After
// each act, both tabs have to show what a plain model of the season says that they should.
import random { Rng }
import test_tabs { BrowserTab, wait }
import ./player { choose, figures, heading, is_lost, open, report, standing }
import ./rules/farm { Crank }
import ./rules/game { Game }
import ./rules/wild { Force }
import ./words

with test_tabs

type Act = move | undo | restart | hint | rewind | reload | go_away

const forces = [Force.breeze, :breeze, :gale, :gale, :tempest, :tempest, :tempest]

data Model { farm: Int = 0, game: Game, spares: Int = 5, stars: Int = 0, has_hint: Bool = false }

fn game_on(farm: Int) -> Game { Game(wild.generate(forces[farm], 84 + farm)) }

// `slips` is how many moves in four are stray ones.
fn make_move(tab: BrowserTab, edit model: Model, edit rng: Rng, slips: Int = 1) {
  if model.game.status() != :playing {
    tab.click("Next farm")
    model.farm += 1
    model.game = game_on(model.farm)
    return
  }

  stray = Crank { turbine: rng.below(10), side: :left }
  right = model.game.puzzle.solution.get(model.game.cranks.size) else stray
  crank = if rng.below(4) < slips { stray } else { right }
  tab.hover("Farms")
  tab.click(words.order(crank))
  expect model.game.crank(crank)
  model.stars += model.game.stars() else 0
  model.has_hint = false
}

fn perform(tab: BrowserTab, edit model: Model, act: Act, edit rng: Rng) {
  match act {
    :move => make_move(tab, edit model, edit rng)
    :undo | :restart => {
      tab.press(if act == :undo { "u" } else { "r" })
      if model.spares == 0 or model.game.cranks.is_empty() or model.game.status() == :aligned {
        return
      }

      if act == :undo { model.game.undo() } else { model.game.restart() }
      model.spares -= 1
      model.has_hint = false
    }
    :hint => {
      tab.press("h")
      if model.spares > 0 and not model.has_hint and model.game.status() == :playing {
        model.spares -= 1
        model.has_hint = true
      }

      expect report(tab).starts_with("Hint: ") == model.has_hint
    }
    :rewind => {
      // Few games are lost by chance while there are spares, so the player plays this one out.
      while model.game.status() == :playing {
        make_move(tab, edit model, edit rng, slips: 3)
        wait(2s)
      }

      tab.press("w")
      if model.spares < 2 or model.game.status() == :aligned { return }
      while is_lost(model.game) { model.game.undo() }
      model.spares -= 2
      model.has_hint = true
    }
    :reload => tab.reload()
    :go_away => {
      choose(tab, "1. First Gust")
      tab.back()
    }
  }
}

test "whatever the player does in either tab, both show the season that they should" {
  set_time_limit(8m)
  var rng = random.new(each(0..2)), model = Model { game: game_on(0) }
  tabs = [open("/?farm=season-12"), open("/?farm=season-12")]
  acts = Act.all[..] + Act.all + Act.all + List.filled(10, Act.move)
  for act in rng.sample(acts, acts.size) {
    perform(tabs[rng.below(2)], edit model, act, edit rng)
    wait(if act == :move { 2s } else { 250ms })
    for tab in tabs {
      expect heading(tab)[0] == "Farm {model.farm + 1} of 7"
      expect figures(tab)[..2]
        == [words.tally(model.game.farm.turbines), "{model.game.cranks.size}"]
      expect standing(tab)
        == "{model.spares.with_noun("spare", "spares")}, {model.stars.with_noun("star", "stars")}"
    }
  }
}
