// Which farm is being played, and how an address names it.
import ./puzzle { Puzzle }
import ./tour
import ./wild { Force, Seed }

pub type StopIndex = Int where 0 <= it < tour.stop_count

pub type Place = stop(StopIndex) | wild(Force, Seed)

pub fn Place.puzzle(self) -> Puzzle {
  claim result.has_true_par()

  match self {
    :stop(index) => tour.puzzle_at(index)
    :wild(force, seed) => wild.generate(force, seed)
  }
}

// Such as "3" for the tour's third farm, or "gale-4821".
pub fn Place.code(self) -> Text {
  match self {
    :stop(index) => "{index + 1}"
    :wild(force, seed) => "{force.name}-{seed}"
  }
}

// The address that's given for a farm opens that farm, so no two farms have the same one.
pub proof fn code_reads_back(place: Place) { claim Place.from_code(place.code()) == place }

// People type addresses too, so capitals don't matter, and nor does how a number is written.
spec fn is_named_by(place: Place, code: Str) -> Bool {
  (name, number) = code.cut('-')
  match place {
    :stop(index) => number is none and name.to_int() == index + 1
    :wild(force, seed) => name.lower_ascii() == force.name and number?.to_int() == seed
  }
}

pub fn Place.from_code(code: Str) -> Place? {
  claim every place: Place { (result == place) == is_named_by(place, code) }

  (first, second) = code.cut('-')
  if second is some(seed) {
    return :wild(try Force.from_name(first.lower_ascii()), try Seed.of(try seed.to_int()))
  }

  number = try first.to_int()
  if 1 <= number <= tour.stop_count { :stop(number - 1) } else { none }
}

// The tour's next farm, or else a wild one with this seed.
pub fn Place.next(self, seed: Seed) -> Place {
  match self {
    :stop(index) if index + 1 < tour.stop_count => :stop(index + 1)
    :stop(_) => :wild(:tempest, seed)
    :wild(force, _) => :wild(force, seed)
  }
}

test "a place's code reads back" (place: Place) { expect Place.from_code(place.code()) == place }

expect Place.from_code(
  each("", "0", "13", "x", "-1", "gale", "gale-", "gale--1", "gale-100000", "fog-1")
) is none

expect Place.stop(0).next(5) == :stop(1) and Place.stop(11).next(5) == :wild(:tempest, 5)

test "a wild farm leads on to a new one of its size" (force: Force, was: Seed, seed: Seed) {
  expect Place.wild(force, was).next(seed) == :wild(force, seed)
}
