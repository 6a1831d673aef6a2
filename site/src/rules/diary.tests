import random
import ./compass { Side }
import ./farm { Crank }
import ./seasons_played { scoring }

const a_left = Step.crank(Crank { turbine: 0, side: :left })
const d_right = Step.crank(Crank { turbine: 3, side: :right })

// Browsers already hold seasons in this form.
test "a season is kept as its steps" {
  steps = `["hint",{"crank":{"turbine":0,"side":"left"}},"undo"]`
  text = "\{\"number\":12,\"steps\":{steps},\"turn\":4}"
  expect resume(12, text).spares == 3 and json.encode(Diary.of(resume(12, text), 4)) == text
  expect resume(13, text) == Season(13)
  expect resume(12, text[..each(0, 1, 30, text.size - 1)]) == Season(12)
}

test "a rewind is kept as one step, and comes back with its hint paid for but not shown" {
  cranks = `{"crank":{"turbine":0,"side":"left"}},`.repeat(4)
  season = resume(12, "\{\"number\":12,\"steps\":[{cranks}\"rewind\"],\"turn\":1}")
  expect season.spares == 3 and season.is_hint_paid and season.visit == Season(12).visit
}

fn is_lawful(steps: [Step]) -> Bool {
  Diary { number: 12, steps, ending: none, turn: 1 }.played_back() is not none
}

test is_lawful {
  [:hint, d_right, a_left, :go_on]             => true
  [:hint, a_left, :undo, :hint, a_left, :undo, :hint, a_left] => true
  // A sixth spare, a skipped farm, a win that's taken back and a turbine that isn't there.
  [:hint, a_left, :undo, :hint, a_left, :undo, :hint, a_left, :undo] => false
  [:go_on]                                     => false
  [d_right, a_left, :undo]                     => false
  [:crank(Crank { turbine: 10, side: :left })] => false
  // A rewind from where the farm can still be won.
  [d_right, :hint, :rewind]                    => false
}

test "an ending that the steps didn't earn spoils a diary" {
  diary = Diary.of(scoring(12, [3, 0, 1, 3, 3, 3, 3], hints: 1), 1)
  expect diary.ending == Standing { stars: 16, spares: 4 } and diary.played_back() is not none
  ending: Standing? =
    each(none, Standing { stars: 17, spares: 4 }, Standing { stars: 16, spares: 5 })
  expect Diary { ..diary, ending }.played_back() is none
}

test "a season that's played at random comes back as it stood after every step" {
  set_time_limit(2m)
  var rng = random.new(each(0..6))
  var season = Season(rng.below(season_count))
  while not season.is_finished() {
    stray = Crank { turbine: rng.below(10), side: Side.all[rng.below(2)] }
    right = season.visit.game.puzzle.solution.get(season.visit.game.cranks.size) else stray
    steps = [Step.crank(right), :go_on, :crank(stray), :undo, :restart, :hint, :rewind]
    if season.apply(steps[rng.below(if rng.below(4) == 0 { steps.size } else { 2 })]) {
      expect resume(season.number, json.encode(Diary.of(season, 1))) == season
    }
  }
}

test "the best season is a finished and lawful one, with most stars and then most spares" {
  set_time_limit(2m)
  var diaries: List<Diary> = [
    Diary.of(scoring(1, [3, 0, 1, 3, 3, 3, 3], hints: 1), 5),
    Diary.of(scoring(2, [3, 3, 3, 3, 3, 1, 0]), 2),
    Diary.of(scoring(3, [3, 3, 3, 3, 3, 0, 0]), 3),
    Diary.of(scoring(4, [3, 3, 3, 3, 3, 3]), 4),
    Diary { number: 5, steps: [], ending: Standing { stars: 21, spares: 5 }, turn: 6 },
    Diary.of(scoring(6, [3, 3, 3, 3, 3, 1, 0]), 1),
  ]

  if each(true, false) { diaries.reverse() }
  expect best(diaries)?.number == 2
  expect best(diaries.filter(it => it.number != 2 and it.number != 6))?.number == 1
  expect best(diaries.filter(it => it.number is 4 | 5)) is none and best([]) is none
}

test "the season to continue is the unfinished and lawful one that was played last" {
  diaries = [
    Diary.of(scoring(7, [3]), 2),
    Diary.of(scoring(8, [0]), 3),
    Diary.of(scoring(9, [3]), 1),
    Diary.of(scoring(1, [0, 0, 0, 0, 0, 0, 0]), 4),
    Diary { number: 2, steps: [:go_on], ending: none, turn: 5 },
  ]

  expect last_unfinished(diaries)?.number == 8 and last_unfinished(diaries[3..]) is none
  expect next_turn(diaries) == 6 and next_turn([]) == 1
}

test "a new season's number passes over those that are taken" {
  taken = Set<SeasonNumber>.of([0, 12, 13, 99999])
  expect first_free(11, taken) == 11 and first_free(12, taken) == 14
  expect first_free(99999, taken) == 1
}
