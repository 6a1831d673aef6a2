const solving = Crank { turbine: 0, side: :right }
const wrong = Crank { turbine: 0, side: :left }

fn first_farm_after(cranks: [Crank]) -> Visit {
  var visit = Visit(:stop(0))
  for crank in cranks { expect visit.crank(crank) }
  visit
}

// What the address opens with while the tour is still at its first farm.
fn arriving_at(code: Str, kept: Kept?) -> Visit { open_at(Address(code), :stop(0), kept, :arrival) }

fn moves_resumed(farm: Str, cranks: [Crank]) -> Int {
  arriving_at("1", Kept { farm, asked_for: farm, cranks }).game.cranks.size
}

test moves_resumed {
  "1", [wrong]                                     => 1
  "1", [wrong, wrong, wrong]                       => 3
  // It's another farm's game.
  "2", [wrong]                                     => 0
  // It has been won, or went on after it was won or caught.
  "1", [solving]                                   => 0
  "1", [solving, wrong]                            => 0
  "1", [wrong, wrong, wrong, wrong]                => 0
  // The farm has no such turbine.
  "1", [wrong, Crank { turbine: 7, side: :left }]  => 0
  "1", [wrong, Crank { turbine: -1, side: :left }] => 0
}

test "a game comes back without its hint" {
  var visit = first_farm_after([wrong])
  visit.ask_for_hint()
  expect arriving_at("1", Kept.of(visit, "1")) == first_farm_after([wrong])
}

test "a game comes back at an address that names no farm only if it was left there" {
  visit = first_farm_after([wrong])
  expect arriving_at(each("fog-1", "", "1", "01"), Kept.of(visit, "fog-1")) == visit
  expect arriving_at("fog-1", Kept.of(visit, each("fog-2", "", "1"))) == Visit(:stop(0))
}

// Tabs that are open already hold games in this form.
test "a game is kept as its farm and its moves" {
  text = `{"farm":"1","asked_for":"","cranks":[{"turbine":0,"side":"left"}]}`
  expect json.encode(Kept.of(first_farm_after([wrong]), "")) == text
  expect arriving_at("", json.try_decode<Kept>(text)) == first_farm_after([wrong])
}

// The farm and the moves that a reload opens with, once the tour has got to its second farm.
fn reloaded(asked_for: Str, farm: Str, left_at: Str, cranks: [Crank]) -> (Text, Int) {
  visit = open_at(Address(asked_for), :stop(1), Kept { farm, asked_for: left_at, cranks }, :reload)
  (visit.place.code(), visit.game.cranks.size)
}

test reloaded {
  "", "1", "", [wrong]                      => ("1", 1)
  "99", "1", "99", [wrong, wrong, wrong]    => ("1", 3)
  // It has no move, has been won, or is damaged.
  "", "1", "", []                           => ("2", 0)
  "", "1", "", [solving]                    => ("2", 0)
  "", "1", "", [wrong, wrong, wrong, wrong] => ("2", 0)
  "", "fog", "", [wrong]                    => ("2", 0)
  // It was left at another address, or this one names another farm.
  "", "1", "1", [wrong]                     => ("2", 0)
  "", "2", "2", [wrong]                     => ("2", 1)
  "3", "1", "3", [wrong]                    => ("3", 0)
}
