// What an address can name.
import ./place { Place }
import ./season { SeasonNumber }

pub type Destination = farm(Place) | season(SeasonNumber)

pub fn Destination.code(self) -> Text {
  match self {
    :farm(place) => place.code()
    :season(number) => "season-{number}"
  }
}

pub fn Destination.from_code(code: Str) -> Destination? {
  claim every place: Place { (result == :farm(place)) == (Place.from_code(code) == place) }
  claim every named: SeasonNumber {
    (result == :season(named))
      == (code.cut('-').0.lower_ascii() == "season" and code.cut('-').1?.to_int() == named)
  }

  (name, number) = code.cut('-')
  if name.lower_ascii() == "season" and number is some(digits) {
    return :season(try SeasonNumber.of(try digits.to_int()))
  }

  :farm(try Place.from_code(code))
}

// The address that's given for a season opens that season, and a farm's still opens the farm.
pub proof fn address_reads_back(destination: Destination) {
  claim Destination.from_code(destination.code()) == destination
}

// The `farm` part of the page's address, as it was typed, and what that names.
pub type Address { pub readonly code: Text, pub readonly destination: Destination? }
  claim @destination == Destination.from_code(@code)

pub fn Address.new(code: Str) -> Address {
  claim result.code == code

  Address { code, destination: Destination.from_code(code) }
}

pub fn Address.place(self) -> Place? {
  claim result == Place.from_code(@code)

  if @destination is some(:farm(place)) { place } else { none }
}

// Whether it asks for a farm or a season that there isn't. An empty code doesn't ask for one.
pub fn Address.is_stray(self) -> Bool { not @code.is_empty() and @destination is none }

expect Destination.from_code(each("season-12", "SEASON-12", "Season-012")) == :season(12)

expect Address(each("season", "season-", "season--1", "season-100000", "seasons-1", "season-1-2"))
  .is_stray()

expect not Address(each("", "season-0", "season-99999", "gale-1", "12")).is_stray()
