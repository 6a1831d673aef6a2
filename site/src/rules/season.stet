// A storm season: seven wild farms, five spares and one try.
import json { Json }
import ./farm { Crank }
import ./place { Place }
import ./solver { Hint, is_true_of }
import ./visit { Visit }
import ./wild { Force }

pub const season_count = 100_000
pub type SeasonNumber = Int where 0 <= it < season_count

pub const farm_count = 7
pub const spare_count = 5

// A season's farms are counted from 0.
fn farm_of(number: SeasonNumber, index: Int) -> Place {
  proved require 0 <= index < farm_count
  claim result is :wild(force, seed)
    and seed == (7 * number + index) % 100_000
    and force == [Force.breeze, :breeze, :gale, :gale, :tempest, :tempest, :tempest][index]

  :wild(Force.all[min(index / 2, 2)], (farm_count * number + index) % wild.seed_count)
}

// All that a player can do. Going on is only for a season, and from its last farm that finishes it.
pub type Step = crank(Crank) | undo | restart | hint | rewind | go_on
pub Step is Json

// A rewind is both a taking back and a hint.
pub fn Step.cost(self) -> Int {
  match self {
    :crank(_) | :go_on => 0
    :undo | :restart | :hint => 1
    :rewind => 2
  }
}

pub type Season {
  pub readonly number: SeasonNumber,
  pub readonly steps: List<Step> = [],
  pub readonly spares: Int = spare_count,
  // The stars of each farm that has been left behind.
  pub readonly scores: List<Int> = [],
  // The farm that's being played, or the last one once the season is finished.
  pub readonly visit: Visit,
  pub readonly is_hint_paid: Bool = false,
  // The hint that Rewind came upon, if that was the last step. It saves searching again.
  found_hint: Hint? = none,
}
  // Every hint and every taking back has been paid for, out of five spares.
  claim @spares >= 0
  claim @spares
      + @steps.count(step => step is :undo | :restart | :rewind)
      + @steps.count(step => step is :hint | :rewind)
    == 5
  claim if @visit.hint is not none { @is_hint_paid }
  claim @is_hint_paid == (@steps.last() is some(:hint | :rewind))
  claim if @is_hint_paid { @visit.game.status() == :playing }
  claim if @found_hint is some(hint) { is_true_of(hint, @visit.game) }
  // The farms come in order, and each one that's left has one score.
  claim @scores.size <= 7 and @scores.size == @steps.count(step => step == :go_on)
  claim @visit.place == farm_of(@number, min(@scores.size, 6))
  claim every stars in @scores { 0 <= stars <= 3 }
  // No spare comes back, no star is lost and no score is changed.
  claim every method {
    @number == old @number
      and @spares <= old @spares
      and @stars() >= old @stars()
      and @scores.starts_with(old @scores)
  }

pub fn Season.new(number: SeasonNumber) -> Season {
  claim result.number == number and result.steps.is_empty() and result.visit.game.cranks.is_empty()

  Season { number, visit: Visit(farm_of(number, 0)) }
}

pub fn Season.is_finished(self) -> Bool { @scores.size == farm_count }

// A win counts as soon as it's made, before its farm is left.
pub fn Season.stars(self) -> Int {
  @scores.sum() + if @is_finished() { 0 } else { @visit.game.stars() else 0 }
}

// A step that would do nothing isn't allowed, so it's never charged for.
pub fn Season.allows(self, step: Step) -> Bool {
  // With a spare, any move that hasn't won can be taken back, and a player who's caught can go on.
  claim if not @is_finished() {
    match step {
      :undo | :restart =>
        result == (@spares > 0 and @visit.game.cranks.size > 0 and @visit.game.stars() is none)
      :go_on => result == (@visit.game.stars() is not none or @visit.game.moves_left() == 0)
      // It takes two spares, and is refused unless the player has been told that the farm is lost.
      :rewind => result
        == (@spares >= 2
          and @visit.game.is_lost()
          and (@is_hint_paid or @visit.game.moves_left() == 0))
      else => true
    }
  }

  status = @visit.game.status()
  if @is_finished() or @spares < step.cost() { return false }
  match step {
    :crank(crank) => status == :playing and @visit.game.farm.has(crank)
    :undo | :restart => status != :aligned and not @visit.game.cranks.is_empty()
    :hint => status == :playing and not @is_hint_paid
    // Nobody learns that it's too late without paying for the hint that says so.
    :rewind => status == :caught or (@is_hint_paid and solver.hint(@visit.game) == :too_late)
    :go_on => status != :playing
  }
}

// Returns false, and does nothing, if the step isn't allowed.
pub fn Season.apply(edit self, step: Step) -> Bool {
  spec was = old @visit.game
  claim result == (old self).allows(step)
  claim if result { @steps == old @steps + [step] } else { self == old self }
  claim if result {
    match step {
      :crank(crank) => @visit.game.cranks == was.cranks + [crank]
      :undo => was.cranks.size > 0 and @visit.game.cranks == was.cranks[..was.cranks.size - 1]
      :restart => was.cranks.size > 0 and @visit.game.cranks.is_empty()
      :hint => @visit.game == was and not old @is_hint_paid
      :rewind => @visit.game.is_rewound_from(was)
      :go_on => @scores == old @scores + [was.stars() else 0]
        and (@is_finished() or @visit.game.cranks.is_empty())
    }
  }

  claim step == :go_on or @scores == old @scores

  // A win is final, a farm that's being played can't be skipped, and a finished season is closed.
  claim if result and was.status() == :aligned { step == :go_on }
  claim if result and was.status() == :playing { step != :go_on }
  claim if old @is_finished() { not result }

  if not @allows(step) { return false }
  @found_hint = none
  match step {
    :crank(crank) => _ = @visit.crank(crank)
    :undo => @visit.undo()
    :restart => @visit.restart()
    :hint => {}
    :rewind => @found_hint = @visit.back_to_winnable()
    :go_on => {
      @scores.push(@visit.game.stars() else 0)
      if @scores.size < farm_count { @visit = Visit(farm_of(@number, @scores.size)) }
    }
  }

  @steps.push(step)
  @spares -= step.cost()
  @is_hint_paid = step is :hint | :rewind
  true
}

// A step only pays for a hint. Finding it is slow, and steps that are played back mustn't show it.
pub fn Season.show_paid_hint(edit self) {
  claim @steps == old @steps and @visit.game == old @visit.game
  claim (@visit.hint is not none) == @is_hint_paid

  if @is_hint_paid { @visit.show(@found_hint else solver.hint(@visit.game)) }
}

// In every season, a player who follows each farm's solution wins all 21 stars without a spare.
pub fn perfect_season(number: SeasonNumber) -> Season {
  claim result.number == number and result.is_finished()
  claim result.stars() == 21 and result.spares == 5

  var season = Season(number)
  for farm in 0..farm_count {
    invariant season.number == number and season.spares == 5
    invariant season.scores.size == farm and season.scores.sum() == 3 * farm
    invariant farm == farm_count or season.visit.game.cranks.is_empty()

    follow_solution(edit season)
    _ = season.apply(:go_on)
  }

  season
}

fn follow_solution(edit season: Season) {
  proved require not season.is_finished() and season.visit.game.cranks.is_empty()
  claim season.number == old season.number and season.spares == old season.spares
  claim season.scores == old season.scores and season.visit.game.stars() == 3

  puzzle = copy season.visit.game.puzzle
  for i, crank in puzzle.solution {
    invariant season.number == old season.number and season.spares == old season.spares
    invariant season.scores == old season.scores and season.visit.game.puzzle == puzzle
    invariant season.visit.game.cranks == puzzle.solution[..i]

    if not season.apply(:crank(crank)) { return }
  }
}
