// What the browser keeps of a season, and which of the kept ones Farms offers.
import json { Json }
import ./season { Season, SeasonNumber, Step, season_count }

pub data Standing { stars: Int, spares: Int }

// The rules play the steps again, so only a season that could have been played comes back.
pub data Diary {
  number: SeasonNumber,
  steps: List<Step>,
  // A finished season's result. With it, the best is found without playing every season back.
  ending: Standing?,
  // The season that was played last has the highest.
  turn: Int,
}

pub Diary is Json { is_saved = true }

pub fn Diary.of(season: Season, turn: Int) -> Diary {
  Diary { number: season.number, steps: season.steps, ending: ending_of(season), turn }
}

fn ending_of(season: Season) -> Standing? {
  if season.is_finished() {
    Standing { stars: season.stars(), spares: season.spares }
  } else {
    none
  }
}

// Only claims call this. It isn't a spec function, since making a farm isn't proved to end.
fn after_step(season: Season, step: Step) -> Season? {
  var next = season
  if next.apply(step) { next } else { none }
}

// Where a player gets to by these steps, if none is refused.
spec fn reached(start: Season, steps: [Step]) -> Season? {
  last = steps.last() else return start
  after_step(try reached(start, steps[..steps.size - 1]), last)
}

proof fn refusal_is_final(start: Season, steps: [Step], taken: Int) {
  require 0 <= taken <= steps.size and reached(start, steps[..taken]) is none
  claim reached(start, steps) is none

  if taken < steps.size { refusal_is_final(start, steps[..steps.size - 1], taken) }
}

// Gives none if the rules refuse a step, or come to another ending.
pub fn Diary.played_back(self) -> Season? {
  claim if result is some(season) {
    Diary.of(season, @turn) == self and season.visit.hint is none
  }

  // Every season that a player can get to does come back, so a reload can't refill its spares.
  claim if reached(Season(@number), @steps) is some(left) and ending_of(left) == @ending {
    result == left
  }

  var season = Season(@number)
  for i, step in @steps {
    invariant season.number == @number and season.steps == @steps[..i] and season.visit.hint is none
    invariant reached(Season(@number), @steps[..i]) == season

    if not season.apply(step) {
      proof refusal_is_final(Season(@number), @steps, i + 1)
      return none
    }
  }

  if ending_of(season) == @ending { season } else { none }
}

// A diary that's filed under another season's number is damaged too.
pub fn Diary.read(text: Str, number: SeasonNumber) -> Diary? {
  claim if result is some(diary) { diary.number == number }

  diary = try json.try_decode<Diary>(text)
  if diary.number == number { diary } else { none }
}

pub proof fn diary_reads_back(diary: Diary) {
  claim Diary.read(json.encode(diary), diary.number) == diary
}

// The season that the text tells of, or else a fresh one.
pub fn resume(number: SeasonNumber, text: Str) -> Season {
  claim result.number == number and result.visit.hint is none
  claim result.steps.is_empty() or Diary.read(text, number)?.steps == result.steps
  claim if Diary.read(text, number)?.played_back() is some(kept) { result == kept }

  diary = Diary.read(text, number) else return Season(number)
  diary.played_back() else Season(number)
}

// The last of these that could have been played.
fn last_lawful(diaries: [Diary]) -> Season? {
  for diary in reverse diaries {
    if diary.played_back() is some(season) { return season }
  }

  none
}

// The finished season with most stars, and then most spares left.
pub fn best(diaries: [Diary]) -> Season? {
  claim if result is some(top) {
    top.is_finished() and any diary in diaries { diary.played_back() == top }
  }

  claim every diary in diaries {
    if diary.played_back() is some(other) and other.is_finished() {
      result is some(top) and (top.stars(), top.spares) >= (other.stars(), other.spares)
    }
  }

  finished = diaries.filter(it => it.ending is not none)
  last_lawful(
    finished.sorted_by(it => (it.ending?.stars else 0, it.ending?.spares else 0, it.turn))
  )
}

pub fn last_unfinished(diaries: [Diary]) -> Season? {
  claim if result is some(last) { not last.is_finished() }

  last_lawful(diaries.filter(it => it.ending is none).sorted_by(it => it.turn))
}

// Only an edit by hand can use up the turns, and then seasons share the last.
pub fn next_turn(diaries: [Diary]) -> Int {
  last = diaries.map(it => it.turn).max() else 0
  last.checked_add(1) else last
}

// The first number from `drawn` on that isn't taken, going round after the last.
pub fn first_free(drawn: SeasonNumber, taken: Set<SeasonNumber>) -> SeasonNumber? {
  claim if result is some(number) { not taken.has(number) }
  claim if result is none {
    every number: SeasonNumber { taken.has(number) }
  }

  for number in drawn..season_count {
    if not taken.has(number) { return number }
  }

  for number in 0..drawn {
    if not taken.has(number) { return number }
  }

  none
}
